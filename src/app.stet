// The state of the interface, and what the user can do to it.
import ./call { Call }
import ./cover
import ./directory { Directory, Id, Person }
import ./hours { Day }
import ./page { Page }
import ./plan { Plan, Question }
import ./search { Hit, Index }
import ./time_choice { Listing, TimeChoice }

// A question for `cover.find_working`, and its answer.
data FoundWorking { me: Id, id: Id, day: Day, working: Id? }

// A question for `hours.next_shared_day`, and its answer.
data FoundNext { me: Id, id: Id, day: Day, next: Day? }

// A question for `plan.find`, and its answer.
data FoundPlan { question: Question, plan: Plan }

// The state is copied for each event, so the large parts are frozen.
pub type App {
  pub readonly staff: Frozen<Directory>,
  pub readonly index: Frozen<Index>,
  // This is none until the user has said who they are.
  pub me: Id?,
  // While this is none, the day follows the user's clock.
  pub chosen_day: Day? = none,
  // What's in the dialog that asks for a day, if that's open.
  pub typed_day: Text? = none,
  pub readonly query: Text = "",
  pub readonly hits: Frozen<List<Hit>>,
  pub selected_hit: Size = 0,
  // The pages that have been walked through. The last is shown, or the search if there are none.
  pub trail: List<Page> = [],
  pub call: Call = Call.new(),
  // The call had no room for the person whose page is open.
  pub readonly was_refused: Bool = false,
  // The plan is shown in place of the page or the search.
  pub readonly is_planning: Bool = false,
  pub time_choice: TimeChoice = TimeChoice.new(),
  last_found: FoundWorking? = none,
  last_next: FoundNext? = none,
  last_plan: FoundPlan? = none,
}
  // The list is never stale: it's this directory's answer to what's typed now.
  claim identical(@index.staff, @staff)
  claim @hits == @index.find(@query)
  claim if @last_found is some(found) {
    found.working == cover.find_working(@staff, found.me, found.id, found.day)
  }

  claim if @last_next is some(found) {
    found.next == next_shared_day(@staff, found.me, found.id, found.day)
  }

  claim if @last_plan is some(found) { found.plan == plan.find(@staff, found.question) }

pub fn App.new(take staff: Directory, me: Id?) -> App {
  index = Index.new(staff)
  hits = Frozen.of(index.find(""))
  App { staff: Frozen.of(staff), index: Frozen.of(index), me, hits }
}

pub fn App.person(self, id: Id) -> read Person { @staff.people[id] }

pub fn App.name_of(self, id: Id) -> Text {
  name = @person(id).name
  if @me == some(id) { "{name} (you)" } else { name }
}

pub fn App.search_for(edit self, query: Str) {
  @query = query
  @hits = Frozen.of(@index.find(query))
  @selected_hit = 0
}

pub fn App.accept_hit(edit self) {
  id = @hits.get(@selected_hit)?.id else return
  if @me is not none { return @open(id) }
  @me = id
  @start_new_search()
}

pub fn App.start_new_search(edit self) {
  @trail.clear()
  @is_planning = false
  @was_refused = false
  @search_for("")
}

pub fn App.open(edit self, id: Id) {
  if @trail.last()?.id == some(id) { return }
  @trail.push(Page.new(@staff, id))
  @was_refused = false
}

pub fn App.select_link(edit self, row: Size) {
  if edit @trail.last() is some(page) { page.selected = row }
}

pub fn App.go_back(edit self) {
  _ = @trail.pop()
  @was_refused = false
}

pub fn App.add_to_call(edit self, id: Id) { @was_refused = not @call.add(id) }

pub fn App.open_plan(edit self) {
  (@is_planning, @time_choice, @was_refused) = (true, TimeChoice.new(), false)
}

pub fn App.close_plan(edit self) { @is_planning = false }

// The answer is kept, since finding it may take everyone's hours, and a key runs the view often.
pub fn App.find_working(edit self, me: Id, id: Id, day: Day) -> Id? {
  claim result == cover.find_working(@staff, me, id, day)

  if @last_found is some(found) and (found.me, found.id, found.day) == (me, id, day) {
    return found.working
  }

  working = cover.find_working(@staff, me, id, day)
  @last_found = FoundWorking { me, id, day, working }
  working
}

// This answer is kept too, since it may take a year of hours.
pub fn App.find_next(edit self, me: Id, id: Id, day: Day) -> Day? {
  claim result == next_shared_day(@staff, me, id, day)

  if @last_next is some(found) and (found.me, found.id, found.day) == (me, id, day) {
    return found.next
  }

  next = next_shared_day(@staff, me, id, day)
  @last_next = FoundNext { me, id, day, next }
  next
}

fn next_shared_day(staff: Directory, me: Id, id: Id, day: Day) -> Day? {
  hours.next_shared_day(staff.people[me], staff.people[id], day)
}

// This answer is kept too.
pub fn App.find_plan(edit self, me: Id, day: Day, now: Moment) -> Plan {
  claim result == plan.find(@staff, Question.new(@staff, me, @call, day, now))

  question = Question.new(@staff, me, @call, day, now)
  if @last_plan is some(last) and last.question == question { return last.plan }

  found = plan.find(@staff, question)
  @last_plan = FoundPlan { question, plan: found }
  found
}

// If this plan lists other times than the one before, the first of them is chosen.
pub fn App.update_time_choice(edit self, found: Plan) {
  spans = found.times.map(time => time.span)
  @time_choice.follow(Listing { spans, call: @call, chosen_day: @chosen_day })
}

// There's no day until it's known whose clock to read.
pub fn App.today(self, now: Moment) -> Day? {
  Day.of(@person(try @me).schedule.zone.to_local(now).date)
}

pub fn App.day(self, now: Moment) -> Day? { @chosen_day else @today(now) }

// At either end of the calendar, the day stays as it is.
pub fn App.step_day(edit self, from: Day, days: Int) {
  if from.plus_days(days) is some(date) and Day.of(date) is some(day) { @chosen_day = day }
}
