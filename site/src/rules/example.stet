// A made-up family, whose form passes shares both down and across, and has one gap to find.
import ./form { Form, Role, Terms }
import ./plan { Lapse }

pub fn example_form() -> Form {
  var form = Form()

  elena = form.add(beneficiary("wife", "50", :across), name: "Elena Marsh")
  form.add(:backup_for(elena), name: "Sam Okafor")

  maya = form.add(beneficiary("daughter", "25", :down), name: "Maya Lin")
  form.add(:child_of(maya), name: "Zoe Lin")
  form.add(:child_of(maya), name: "Leo Lin")

  daniel = form.add(beneficiary("son", "15", :across), name: "Daniel Marsh")
  form.add(:child_of(daniel), name: "Ivy Marsh")

  form.add(beneficiary("sister", "10", :down), name: "Ruth Bell")
  form
}

fn beneficiary(relationship: Str, percent: Str, lapse: Lapse) -> Role {
  :beneficiary(Terms { relationship, percent, lapse })
}
