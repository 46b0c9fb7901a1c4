// The numbers that the operators have used, and the manual release that one of them has asked for.
import bytes { Bytes }
import json { Json }
import ./instruction { Instruction }
import ./site { Site }
import ./units { Flow, Name }

const max_clock_skew = 60s
const max_release_length = 72h

// `number` is that of the command that began it.
pub data Release { operator: Name, number: u64, flow: Flow, until: Moment, reason: Text }

pub type Cause = auto | expired | operator_removed
pub data Ended { cause: Cause, manual: Release }

pub type Verdict = accepted | unsigned | old_number | malformed | bad_time | bad_flow | not_manual

pub type Manual { numbers: Map<Text, u64> = Map(), pub readonly release: Release? = none }
  claim if @release is some(release) {
    @numbers.get(release.operator) is some(highest) and release.number <= highest
  }
  claim every method { @follows(old self) }

pub Release is Json, Bytes
pub Ended is Json, Bytes
pub Verdict is Json, Bytes
pub Manual is Bytes

pub fn Manual.new() -> Manual { Manual {} }

pub spec fn Manual.has_used(self, operator: Str, number: u64) -> Bool {
  @numbers.get(operator) is some(highest) and number <= highest
}

// No number that was used by `earlier` is forgotten, and a new release has a new number.
pub spec fn Manual.follows(self, earlier: Manual) -> Bool {
  (every operator, highest in earlier.numbers { @has_used(operator, highest) })
    and if @release is some(release) {
      release == earlier.release or not earlier.has_used(release.operator, release.number)
    }
}

spec fn Manual.is_over(self, release: Release) -> Bool {
  @has_used(release.operator, release.number) and @release != release
}

// **A release that has ended never comes back.** One that's no longer in force is over, and one
// that's over stays so, whatever the date and the site file are.
pub proof fn an_ended_release_stays_over(before: Manual, after: Manual, release: Release) {
  require after.follows(before)
  claim if before.release == release and after.release != release { after.is_over(release) }
  claim if before.is_over(release) { after.is_over(release) }
}

// The saved release may have run out since the last command.
pub fn Manual.in_force(self, now: Moment) -> Release? {
  if @release is some(release) and now < release.until { release } else { none }
}

// The first verdict that fits.
pub spec fn Manual.verdict_for(self, site: Site, heard: Instruction, now: Moment) -> Verdict {
  if not site.operators.has(heard.operator) { return :unsigned }
  if heard.number is some(number) and @has_used(heard.operator, number) { return :old_number }
  if heard.number is none { return :malformed }
  request = heard.request else return :malformed
  if not -60_000_000 <= (request.sent - now).micros() <= 60_000_000 { return :bad_time }
  match request.mode {
    :manual(until, flow) => if not 0 < (until - now).micros() <= 72 * 3_600_000_000 {
      :bad_time
    } else if flow < site.release.minimum_flow or flow > site.release.maximum_flow {
      :bad_flow
    } else {
      :accepted
    }
    :auto => if @release is some(release) and release.until > now { :accepted } else { :not_manual }
  }
}

// Whether the release is just what the command asks for. `AUTO` asks for none.
pub spec fn is_asked_for(release: Release?, heard: Instruction) -> Bool {
  heard.request is some(request) and match request.mode {
    :manual(until, flow) => release is some(asked)
      and asked.operator == heard.operator
      and asked.number == heard.number
      and asked.flow == flow
      and asked.until == until
      and asked.reason == request.reason
    :auto => release is none
  }
}

// Judges a command whose signature has been checked, and obeys it if it's accepted.
pub fn Manual.obey(edit self, site: Site, heard: Instruction, now: Moment) -> Verdict {
  claim result == (old self).verdict_for(site, heard, now)
  claim if result is :accepted { is_asked_for(@release, heard) } else { @release == old @release }

  // Even a refused command uses up its number, but no higher one, and nobody else's.
  claim every operator: Text {
    @numbers.get(operator)
      == if operator == heard.operator
          and heard.number is not none
          and result is not :unsigned | :old_number {
            heard.number
          } else {
            (old @numbers).get(operator)
          }
  }

  if not site.operators.has(heard.operator) { return :unsigned }
  number = heard.number else return :malformed
  if @numbers.get(heard.operator) is some(highest) and number <= highest { return :old_number }
  @numbers[heard.operator] = number

  request = heard.request else return :malformed
  if request.sent < now - max_clock_skew or request.sent > now + max_clock_skew { return :bad_time }
  match request.mode {
    :manual(until, flow) => {
      if until <= now or until > now + max_release_length { return :bad_time }
      if site.release.within_limits(flow) != flow { return :bad_flow }
      @release = Release { operator: heard.operator, number, flow, until, reason: request.reason }
    }
    :auto => {
      if @in_force(now) is none { return :not_manual }
      @release = none
    }
  }

  :accepted
}

// Ends the release if its time is up, or if its operator isn't listed.
pub fn Manual.end_if_lapsed(edit self, site: Site, now: Moment) -> Ended? {
  claim (result is not none)
    == (old @release is some(was) and (was.until <= now or not site.operators.has(was.operator)))
  claim if result is some(ended) {
    @release is none
      and ended.manual == old @release
      and ended.cause == if ended.manual.until <= now { :expired } else { :operator_removed }
  } else {
    identical(self, old self)
  }

  release = try @release
  has_expired = @in_force(now) is none
  if not has_expired and site.operators.has(release.operator) { return none }
  @release = none
  Ended { cause: if has_expired { :expired } else { :operator_removed }, manual: release }
}
