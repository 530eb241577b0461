// The state of the interface, and what the user can do to it.
import ./directory { Directory, Id, Person }
import ./search { Hit, Index }

// The state is copied for each event, so the large parts are frozen.
pub data App {
  staff: Frozen<Directory>,
  index: Frozen<Index>,
  // This is none until the user has said who they are.
  me: Id?,
  query: Text = "",
  hits: Frozen<List<Hit>>,
  selected_hit: Size = 0,
}

pub fn App.new(take staff: Directory, me: Id?) -> App {
  index = Index.new(staff)
  hits = Frozen.of(index.find(""))
  App { staff: Frozen.of(staff), index: Frozen.of(index), me, hits }
}

pub fn App.person(self, id: Id) -> read Person { @staff.people[id] }

pub fn App.search_for(edit self, query: Str) {
  @query = query
  @hits = Frozen.of(@index.find(query))
  @selected_hit = 0
}

pub fn App.accept_hit(edit self) {
  id = @hits.get(@selected_hit)?.id else return
  if @me is none {
    @me = id
    @search_for("")
  }
}
