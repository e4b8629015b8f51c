// Everyone in the family, with the tempers that they were born with.
import fields
import extra/data_table
import ./game
import ./rules/kin
import ./rules/meerkats { Meerkat, Parents }
import ./rules/temper { Keenness }

data Member {
  id: Int,
  name: Text,
  role: Text,
  age: Int,
  temper: Text,
  watching: Int,
  sitting: Int,
  teaching: Int,
  skill: Int,
  parents: Text,
}

pub Member is fields.Fields

live meerkats = game.day.adults.map(adult => adult.meerkat) + game.day.pups.map(pup => pup.meerkat)

fn member(meerkat: Meerkat) -> Member {
  Member {
    id: meerkat.id,
    name: meerkat.name,
    role: kin.role(@meerkats, meerkat),
    age: meerkat.age_weeks,
    temper: meerkat.temper.word(),
    watching: meerkat.temper.watching,
    sitting: meerkat.temper.sitting,
    teaching: meerkat.temper.teaching,
    skill: meerkat.skill,
    parents: meerkat.parents.map(both => "{both.mother.name} and {both.father.name}")
      else "Unknown",
  }
}

fn parents_of(row: Member) -> Parents? {
  (try @meerkats.first_where(meerkat => meerkat.id == row.id)).parents
}

pub view FamilyTable() {
  live columns = [
    data_table.column("name", "Name"),
    data_table.column("role", "Role"),
    data_table.column("age", "Weeks old", numeric: true),
    data_table.column("skill", "Skill", numeric: true),
    data_table.column("temper", "Temper"),
    data_table.column("watching", "Watching"),
    data_table.column("sitting", "Babysitting"),
    data_table.column("teaching", "Teaching"),
    data_table.column("parents", "Parents"),
  ]
  live table =
    data_table.table(@meerkats.map(meerkat => member(meerkat)), row => "{row.id}", @columns)

  <div class="stack">
    <p>
      "The keener a meerkat is on a job, the sooner it volunteers. A pup takes each side of its temper from one parent, give or take a step. The small numbers are its mother's and its father's."
    </p>
    <data_table.Table table={@table} label="The family">
      view cell(row, field) {
        parents = parents_of(row)
        match field {
          "name" => <strong class="member">{row.name}</strong>
          "skill" => "{row.skill}%"
          "watching" => <Pips
            class="job-watch"
            own={row.watching}
            inherited={parents.map(
              both => (both.mother.temper.watching, both.father.temper.watching)
            )}
          />
          "sitting" => <Pips
            class="job-babysit"
            own={row.sitting}
            inherited={parents.map(
              both => (both.mother.temper.sitting, both.father.temper.sitting)
            )}
          />
          "teaching" => <Pips
            class="job-teach"
            own={row.teaching}
            inherited={parents.map(
              both => (both.mother.temper.teaching, both.father.temper.teaching)
            )}
          />
          else => "{@table.cell_text(row, field)}"
        }
      }
    </data_table.Table>
  </div>
}

view Pips(own: Int, inherited: (Keenness, Keenness)?, ...span) {
  <span ...>
    <span class="pips" role="img" aria-label="{own} of 5">
      for step in 0..5 { <i class.filled={step < own}></i> }
    </span>
    <small>
      if inherited is some((mother, father)) { "{mother}, {father}" }
    </small>
  </span>
}
