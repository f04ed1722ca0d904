// A candidate has the same color on its link, its range, its pins and its specimens.
import ../rules/changes { Link }

// style.css has this many `candidate-` classes. The last is for a name that isn't a candidate.
const color_count = 6

pub fn color_of(links: [Link], name: Text?) -> Int {
  at = links.find_where(link => link.pair.to == name) else return color_count - 1
  at % (color_count - 1)
}
