// One person's page, with the people that the user can walk on to from it.
import unicode
import extra/tui
import ./directory { Directory, Id }

pub type Relation = manager | subject | report | teammate
pub data Link { id: Id, relation: Relation }

// `name_width` is the columns that it takes to show the start of any link's name.
pub data Page { id: Id, links: Frozen<List<Link>>, selected: Size, name_width: Size }

const min_name_characters = 10

// The links run down the reporting line from the top, and then through the rest of the team.
pub fn Page.new(staff: Directory, id: Id) -> Page {
  // The page opens on the person, and leaves out nobody in their team.
  claim result.id == id
    and result.links.get(result.selected) == some(Link { id, relation: :subject })
  claim every i in 0..staff.people.size {
    if staff.people[i].team == staff.people[id].team {
      any link in result.links { link.id == Id(i) }
    }
  }

  managers = staff.managers_above(id)
  var links = managers.reversed().map(each => Link { id: each, relation: :manager })
  links.push(Link { id, relation: :subject })
  for each in staff.direct_reports(id) { links.push(Link { id: each, relation: :report }) }

  listed = Set.of(links.map(link => link.id))
  team = staff.members_of(staff.people[id].team)
  for at, each in team {
    invariant every member in team[..at] {
      any link in links { link.id == member }
    }

    if not listed.has(each) { links.push(Link { id: each, relation: :teammate }) }
  }

  name_width = widest_name_start(staff, links)
  Page { id, links: Frozen.of(links), selected: managers.size, name_width }
}

fn widest_name_start(staff: Directory, links: [Link]) -> Size {
  var widest: Size = 0
  for link in links {
    start = unicode.first_graphemes(staff.people[link.id].name, min_name_characters)
    widest = max(widest, tui.display_width(start))
  }

  widest
}
