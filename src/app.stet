// The state of the interface, and what the user can do to it.
import ./call { Call }
import ./directory { Directory, Id, Person }
import ./hours { Day }
import ./memo { Memo }
import ./page { Page }
import ./plan { Plan, Question }
import ./profile { Profile }
import ./search { Hit, Index }
import ./time_choice { Listing, TimeChoice }

// I'm asking about the person `id` on that day.
data PersonQuestion { me: Id, id: Id, day: Day }

// What's open. The search has no day until it's known whose clock to read.
pub type Screen = search(day: Day?) | person(me: Id, page: Page, day: Day) | plan(me: Id, day: Day)

// The ways to leave one screen for another.
pub type Move = to_person(Id) | to_plan | to_new_search | back

// The state is copied for each event, so the large parts are frozen.
pub type App {
  pub readonly staff: Frozen<Directory>,
  pub readonly index: Frozen<Index>,
  // This is none until the user has said who they are.
  pub me: Id?,
  // While this is none, the day follows the user's clock.
  pub chosen_day: Day? = none,
  // What's in the dialog that asks for a day, if that's open.
  pub typed_day: Text? = none,
  pub readonly query: Text = "",
  pub readonly hits: Frozen<List<Hit>>,
  pub selected_hit: Size = 0,
  // The pages that have been walked through. The last is shown, or the search if there are none.
  pub readonly trail: List<Page> = [],
  pub call: Call = Call.new(),
  // The call had no room for the person whose page is open.
  pub readonly was_refused: Bool = false,
  // The plan is shown in place of the page or the search.
  is_planning: Bool = false,
  pub time_choice: TimeChoice = TimeChoice.new(),
  // These may take everyone's hours, or a year of them, so their last answers are kept.
  profile_memo: Memo<PersonQuestion, Frozen<Profile>> = Memo.new(),
  plan_memo: Memo<Question, Plan> = Memo.new(),
}
  // The list is never stale: it's this directory's answer to what's typed now.
  claim identical(@index.staff, @staff)
  claim @hits == @index.find(@query)

  // Nor is an answer that's kept.
  claim if @profile_memo.last is some(last) {
    last.answer == Profile.new(@staff, last.question.me, last.question.id, last.question.day)
  }

  claim if @plan_memo.last is some(last) { last.answer == plan.find(@staff, last.question) }

pub fn App.new(take staff: Directory, me: Id?) -> App {
  index = Index.new(staff)
  hits = Frozen.of(index.find(""))
  App { staff: Frozen.of(staff), index: Frozen.of(index), me, hits }
}

pub fn App.person(self, id: Id) -> read Person { @staff.people[id] }

pub fn App.name_of(self, id: Id) -> Text {
  name = @person(id).name
  if @me == some(id) { "{name} (you)" } else { name }
}

pub fn App.search_for(edit self, query: Str) {
  @query = query
  @hits = Frozen.of(@index.find(query))
  @selected_hit = 0
}

pub fn App.accept_hit(edit self) {
  id = @hits.get(@selected_hit)?.id else return
  if @me is not none { return @go(:to_person(id)) }
  @me = id
  @go(:to_new_search)
}

pub fn App.screen(self, now: Moment) -> Screen {
  (some(me), some(day)) = (@me, @day(now)) else return :search(none)
  if @is_planning { return :plan(me, day) }
  page = @trail.last() else return :search(day)
  :person(me, page, day)
}

pub fn App.go(edit self, move: Move) {
  if move is :to_person(id) and @trail.last()?.id == some(id) { return }

  @was_refused = false
  match move {
    :to_person(id) => @trail.push(Page.new(@staff, id))
    :to_plan => (@is_planning, @time_choice) = (true, TimeChoice.new())
    :to_new_search => {
      (@is_planning, @trail) = (false, [])
      @search_for("")
    }
    :back if @is_planning => @is_planning = false
    :back => _ = @trail.pop()
  }
}

pub fn App.select_link(edit self, row: Size) {
  if edit @trail.last() is some(page) { page.selected = row }
}

pub fn App.add_to_call(edit self, id: Id) { @was_refused = not @call.add(id) }

pub fn App.find_profile(edit self, me: Id, id: Id, day: Day) -> Frozen<Profile> {
  claim result == Profile.new(@staff, me, id, day)

  question = PersonQuestion { me, id, day }
  @profile_memo.answer(question, () => Frozen.of(Profile.new(@staff, me, id, day)))
}

pub fn App.find_plan(edit self, me: Id, day: Day, now: Moment) -> Plan {
  claim result == plan.find(@staff, Question.new(@staff, me, @call, day, now))

  question = Question.new(@staff, me, @call, day, now)
  @plan_memo.answer(question, () => plan.find(@staff, question))
}

// If this plan lists other times than the one before, the first of them is chosen.
pub fn App.update_time_choice(edit self, found: Plan) {
  spans = found.times.map(time => time.span)
  @time_choice.follow(Listing { spans, call: @call, chosen_day: @chosen_day })
}

// There's no day until it's known whose clock to read.
pub fn App.today(self, now: Moment) -> Day? {
  Day.of(@person(try @me).schedule.zone.to_local(now).date)
}

pub fn App.day(self, now: Moment) -> Day? { @chosen_day else @today(now) }

// At either end of the calendar, the day stays as it is.
pub fn App.step_day(edit self, from: Day, days: Int) {
  if from.plus_days(days) is some(date) and Day.of(date) is some(day) { @chosen_day = day }
}
