// Several people act on one query at once. Whatever they're told has to fit some order of their
// calls in a plain model of the rules.
import calls { Seen }
import concurrency_check { Call, Timing }
import random
import tasks
import server/scenarios { TestClient, anonymous }
import ./account { joined }
import ./comparison { Pair }
import ./deciding
import ./main { play }
import ./pending { Pending }
import ./publishing
import ./queries
import ./review { QueryId }
import ./state { Verdict }
import ./takeoff { Line }
import ./testing/actions { raising }
import ./testing/readings { quantities, review_of, statuses }
import ./testing/rows { wall }
import ./testing/setups { issued, querying }

with scenarios

// Ash has queried F1, and the row to adopt or undo is the wall that she counted twice. Birch's
// query comes to 70 m², which is what F1 comes to without that wall.
type Step =
  | adopt
  | undo
  | decide(Verdict)
  | withdraw
  | raise
  | read_bill
  | read_status
  | read_pending
  | publish(Pending)

type Wall = counted | removed | published

data Model {
  wall: Wall = :counted,
  status: Text = "waiting",
  decision: Verdict? = none,
  has_birch_asked: Bool = false,
}

fn Model.pending(self) -> Text {
  reply = if @status == "waiting" { @decision } else { none }
  outline(if @wall is :published { 2 } else { 1 }, @wall is :removed, reply)
}

fn outline(number: Int, has_correction: Bool, reply: Verdict?) -> Text {
  "{number} {has_correction} {reply?.name else "none"}"
}

fn outline_of(pending: Pending) -> Text {
  reply = pending.replies.first()?.decision.verdict
  outline(pending.number, not pending.corrections.is_empty(), reply)
}

// Takes the step, and returns what its caller should be told.
fn Model.take_step(edit self, step: Step) -> Text {
  is_waiting = @status == "waiting"
  match step {
    :adopt if is_waiting and @wall is :counted => @wall = :removed
    :undo if @wall is :removed => {
      @wall = :counted
      if @decision == :accepted { @decision = none }
    }
    :decide(:accepted) if @wall is :counted => return "refused"
    :decide(verdict) if is_waiting and @decision is none => @decision = verdict
    :withdraw if is_waiting => @status = "withdrawn"
    :raise if not @has_birch_asked and @wall is not :published => @has_birch_asked = true
    :read_bill => return if @wall is :published { "70.00" } else { "100.00" }
    :read_status => return copy @status
    :read_pending => return @pending()
    :publish(seen) if outline_of(seen) == @pending() and not @pending().ends_with("false none") => {
      if @wall is :removed { @wall = :published }
      if is_waiting and @decision is some(verdict) { @status = verdict.name }
      @decision = none
    }
    else => return "refused"
  }

  "done"
}

data Told { text: Text, pending: Pending? = none }
data Cast { eve: TestClient, ash: TestClient, birch: TestClient, id: QueryId, pair: Pair }

fn Cast.send(self, step: Step) -> Told {
  removed = Line { ..(@pair.line else panic("she has that wall")), working: none }
  reply = match step {
    :adopt => @eve.post_call(Server.deciding.adopt(@id, Seen.of(@pair)))
    :undo => @eve.post_call(Server.deciding.undo("F1", Seen.of(removed)))
    :decide(verdict) => @eve.post_call(Server.deciding.decide(@id, verdict, "See A-101."))
    :withdraw => @ash.post_call(Server.queries.withdraw(1))
    :raise => @birch.post_call(raising("F1", [wall("Walls", 35, 2)]))
    :publish(seen) => @eve.post_call(Server.publishing.publish(Seen.of(seen)))
    :read_bill => return Told { text: "{quantities(anonymous())[0]}" }
    :read_status => return Told { text: status_of(@ash) }
    :read_pending => {
      pending = @eve.send(Server.publishing.pending())
      return Told { text: outline_of(pending), pending }
    }
  }

  expect reply.status() is 200 | 400 | 409
  Told { text: if reply.status() == 200 { "done" } else { "refused" } }
}

fn status_of(bidder: TestClient) -> Text {
  match statuses(bidder)[0] {
    :waiting => "waiting"
    :withdrawn => "withdrawn"
    :answered(answer) => answer.decision.verdict.name
  }
}

// Whoever looks at what's pending goes on to publish it.
fn Cast.take_steps(self, steps: [Step]) -> List<Call<Step, Told>> {
  pace = Timing { gaps: [0ms, 0ms, 1ms, 3ms] }
  var made = List<Call<Step, Told>>()
  for step in steps {
    made.push(concurrency_check.call(step, pace, it => @send(it)))
    if made.last()?.result?.pending is some(seen) {
      made.push(concurrency_check.call(Step.publish(seen), pace, it => @send(it)))
    }
  }

  made
}

test "whatever three people do at once, they're told what they would be in turn" (seed: u32) {
  set_time_limit(5m)
  var rng = random.new(seed)
  common: List<Step> = [:adopt, :decide(:accepted), :read_pending]
  rare: List<Step> = [:undo, :decide(:declined), :withdraw, :raise, :read_bill, :read_status]
  menu = common + common + rare
  plans = List.filled_by(3, _ => List.filled_by(4, _ => menu[rng.below(menu.size)]))
  play(() => {
    (eve, ash, birch) = (issued(), querying("ash"), joined("birch"))
    shown = review_of(eve, "ash")
    cast = Cast { eve, ash, birch, id: shown.summary.id, pair: shown.findings[0].pair }
    var callers = tasks.map_index(3, index => cast.take_steps(plans[index]))
    callers.push(cast.take_steps([:read_bill, :read_status, :read_pending, :read_status]))

    made = concurrency_check.merge(callers)
    expect made.all(call => call.result is not none)
    expect concurrency_check.find_violation(Model {}, made, (model, call) => {
      model.take_step(call.request) == call.result?.text
    }) is none
  })
}
