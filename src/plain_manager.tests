// A plain model of the replies that README.md promises a department's manager. It's given just its
// own department's projects, so a server that agrees with it shows and changes no more.
import ./plain_project { Project, Surroundings, listing, number_in, refuse }

// Like the store, the caller discards the edits of a request that's refused.
pub fn reply(edit own: List<Project>, line: Str, around: Surroundings) -> Text {
  words = line.words().list()
  match words[..] {
    ["USAGE"] => listing(["department {own[0].department()} {around.department.words()}"])
    ["PROJECTS", ..] => {
      later = own.filter(project => project.short_name() > (words.get(1) else ""))
      listing(later.sorted_by(project => project.name).map(project => project.usage_line()))
    }
    ["HELD", name, ..] => listing(own[find(own, name)].holdings(after: words.get(2) else ""))
    ["CANCEL", name, id] => own[find(own, name)].reply("ABORT {id}", "", around)
    ["SETLIMITS", ..] => {
      for pair in words[1..].chunks(2) {
        edit project = own[find(own, pair[0])]
        (usage, wanted) = (project.usage(), number_in(pair[1]))
        if wanted < usage.stored + usage.reserved {
          refuse("below_use {project.usage_line()} requested={wanted}")
        }

        project.limit = wanted
      }

      "OK"
    }
    else => panic("the model has no such request")
  }
}

fn find(own: [Project], name: Str) -> Int {
  own.find_where(project => project.short_name() == name) else refuse("no_project {name}")
}
