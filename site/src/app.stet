// Relates an old checklist to its revision, and works out which specimens can be relabeled.
import ./views/masthead { Masthead }
import ./views/names { Names }

view Page() {
  <div class="app">
    <Masthead/>
    <main><Names/></main>
  </div>
}
