// Beetles to tell the genera apart at a glance. They're ornaments, and not likenesses.
import ../rules/checklist { genus_of }
import ../state

pub type Form = ground | stag | ladybird | weevil | firefly | diver | longhorn

// Each path is the right half of the beetle, which is mirrored for the left.
data Anatomy { limbs: Str, fore: Str, wing: Str, pattern: Str, hue: Int }

fn anatomy(form: Form) -> Anatomy {
  match form {
    :ground => Anatomy {
      limbs: "M4-35Q14-52 30-50M9-19 22-25 27-38M12-4 29-3 38 9M12 8 28 20 32 46",
      fore: "M0-39Q7-39 6-27Q16-28 13-18L9-9H0Z",
      wing: "M0-10H9Q20-6 19 14T0 44Z",
      pattern: "M5-5Q9 16 3 37Q6 16 5-5M11-4Q17 14 9 31Q14 14 11-4",
      hue: 155,
    }
    :stag => Anatomy {
      limbs: "M12-27 24-35 30-30M13-12 27-15 37-25M14 3 29 7 36 20M13 16 26 29 28 48",
      fore: "M0-29H6Q13-37 10-43L5-42 9-47Q7-53 2-56Q22-50 14-28L13-19Q19-17 16-4H0Z",
      wing: "M0-3H15Q19 2 18 20T0 46Z",
      pattern: "",
      hue: 18,
    }
    :ladybird => Anatomy {
      limbs: "M4-27 11-35M14-14 26-21 28-27M22 4 35 5 38 11M18 22 29 32 29 39",
      fore: "M0-29Q8-29 8-24Q17-21 18-11H0Z",
      wing: "M0-14Q28-17 28 10Q26 35 0 37Z",
      pattern: "M7-3a4 4 0 1 0 8 0 4 4 0 1 0-8 0M14 11a5 5 0 1 0 10 0 5 5 0 1 0-10 0M4 23a4 4 0 1 0 8 0 4 4 0 1 0-8 0",
      hue: 4,
    }
    :weevil => Anatomy {
      limbs: "M1-40 13-38 19-49M9-14 23-20 27-33M14 0 29 1 36 12M14 14 28 24 30 40",
      fore: "M0-54H2V-31Q7-29 6-23Q13-19 13-7H0Z",
      wing: "M0-8H14Q23-3 20 14T0 40Z",
      pattern: "M3 4 18 1V5L3 8M3 18 16 15 15 19 3 22",
      hue: 34,
    }
    :firefly => Anatomy {
      limbs: "M3-32Q10-46 22-47M10-17 22-21 26-30M12-3 25 0 31 10M12 10 24 20 27 36",
      fore: "M0-34Q14-33 15-16H0Z",
      wing: "M0-16H13Q17 10 14 32Q10 44 0 43Z",
      pattern: "M3-13H10Q13 10 11 25H3Z",
      hue: 62,
    }
    :diver => Anatomy {
      limbs: "M6-34Q16-46 26-42M14-20 24-24 27-31M18-6 29-5 33 3M18 14 35 24 41 45",
      fore: "M0-37Q10-37 11-29Q18-25 20-15H0Z",
      wing: "M0-15H20Q27 8 18 28Q10 43 0 44Z",
      pattern: "M0-15H16Q23 8 14 27Q8 38 0 40Z",
      hue: 200,
    }
    :longhorn => Anatomy {
      limbs: "M3-32Q22-66 38-42Q49-20 43 22M7-18 19-22 24-31M10-3 23 0 29 11M10 10 22 23 24 43",
      fore: "M0-35Q7-35 6-26L11-20 7-11H0Z",
      wing: "M0-12H13Q14 16 9 40Q5 47 0 45Z",
      pattern: "M0 0 13-4V2L0 6M0 18 12 14 11 20 0 24",
      hue: 275,
    }
  }
}

live genera = Set.of(state.concordance.old_list.species.map(it => "{genus_of(it.name)}")).keys()

// The genera of the old checklist take the forms in turn, in new colors each time round.
pub view Beetle(old_name: Str) {
  live turn = @genera.find_where(genus => genus == genus_of(old_name)) else @genera.size
  live form = Form.all[@turn % Form.all.size]

  <Drawing form={@form} hue={anatomy(@form).hue + @turn / Form.all.size * 47}/>
}

pub view Drawing(form: Form, hue: Int) {
  parts = anatomy(form)

  <svg class="beetle" viewBox="-48 -58 96 110" aria-hidden="true" style.--hue={hue}>
    for side in [1, -1] {
      <g transform="scale({side} 1)">
        <path class="limbs" d={parts.limbs}/>
        <path class="fore" d={parts.fore}/>
        <path class="wing" class.lit={side < 0} d={parts.wing}/>
        <path class="pattern" d={parts.pattern}/>
      </g>
    }
  </svg>
}
