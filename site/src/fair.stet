// The night that's under way and the best one so far, as the browser keeps them for all its tabs.
import ./dealer { NightNumber }
import ./diary { Diary, impossible_nights }
import ./night { Night }
import ./outcome { Outcome, better }
import ./press { Press }
import ./saves

// Each has its own save, so that damage to the night harms neither of the others.
const night_save = "night"
const begun_save = "begun"
const best_save = "best"

spec fn is_own(key: Str) -> Bool {
  key == "fair/night" or key == "fair/begun" or key == "fair/best"
}

pub type Fair {
  pub readonly night: Night,
  pub readonly best: Outcome?,
  pub readonly is_kept: Bool = true,
  // What the browser held when this tab last looked or saved. Any change is another tab's.
  seen: Texts,
}

// Picks up the night that's under way, or else the next, which hasn't begun until it's saved.
pub fn Fair.open() -> Fair {
  claim never uses Storage.set

  (seen, best) = (Texts.read(), kept_best())
  Fair { night: seen.night_to_play(best, none), best, seen }
}

// Takes up what other tabs have done, and gives true if this one was behind. If the night has gone,
// the next isn't saved until it's played, since a tab that couldn't save may still be in the last.
pub fn Fair.catch_up(edit self) -> Bool {
  claim before Storage.set(_, key, _) { is_own(key) }
  claim result or @night == old @night

  @best = better(@best, kept_best())
  texts = Texts.read()
  if texts == @seen { return false }
  @seen = texts
  saves.note_change()
  found = texts.night_to_play(@best, @night)
  if found == @night { return false }

  // Going back to fewer moves would give their tosses back.
  if found.moves.size < @night.moves.size and Diary.of(@night).follows(Diary.of(found)) {
    @save()
    return false
  }

  @night = found
  @is_kept = true
  true
}

// Gives false if this tab was behind. The press then does nothing but catch up.
pub fn Fair.press(edit self, press: Press) -> Bool {
  claim before Storage.set(_, key, _) { is_own(key) }
  claim result == not (Fair.catch_up returned true)

  // The best night never gets worse.
  claim better(@best, old @best) == @best

  // A press adds at most its own move, and leaves a night only when it's over, for the next one.
  claim if result and @night.number == old @night.number {
    @night.moves == old @night.moves + (if press is :move(move) { [move] } else { [] })
  }

  claim if result and @night.number != old @night.number {
    old @night.is_over() and @night.number == old @night.number + 1
  }

  if @catch_up() { return false }
  match press {
    :move(move) => @night.make(move)
    :aim(hoop, aim) => @night.aims[Int(hoop)] = aim
    :pick(hoop) => @night.chosen = hoop
    :next_night => if @night.is_over() { @night = Night(@night.number + 1) }
  }

  @save()
  true
}

pub fn Fair.save(edit self) {
  claim before Storage.set(_, key, _) { is_own(key) }

  @best = better(@best, Outcome.of_night(@night))
  has_best = if @best is some(best) { put(best_save, best.text()) } else { true }
  diary = Diary.of(@night)
  has_night = put(night_save, diary.text())

  if has_night {
    @seen.night = diary.text()
  } else if not (@seen.diary() is some(older) and older.follows(diary)) {
    // If a night with fewer moves stayed behind, picking it up would give their tosses back.
    if saves.write(:fair, night_save, none) { @seen.night = none }
  }

  has_number = put(begun_save, "{@night.number}")
  if has_number { @seen.begun = "{@night.number}" }
  @is_kept = has_best and has_night and has_number
}

// Whether a night is behind this browser, so that seeing its stalls can't help in it.
pub fn has_ended(number: NightNumber) -> Bool { Texts.read().has_ended(number, kept_best()) }

fn put(name: Str, text: Str) -> Bool {
  saves.read(:fair, name) == text or saves.write(:fair, name, text)
}

fn kept_best() -> Outcome? { Outcome.from_text(try saves.read(:fair, best_save)) }

// What the browser holds of a night, which may be anything at all.
data Texts { night: Text?, begun: Text? }

fn Texts.read() -> Texts {
  Texts { night: saves.read(:fair, night_save), begun: saves.read(:fair, begun_save) }
}

fn Texts.last_begun(self) -> NightNumber? {
  number = try (try @begun).to_int()
  if number < impossible_nights { NightNumber.of(number) } else { none }
}

// Nights are played in order. One is saved just before its number is, so it may be one ahead.
fn Texts.diary(self) -> Diary? {
  diary = try Diary.from_text(try @night)
  last = @last_begun() else return diary
  if last <= diary.number <= last + 1 { diary } else { none }
}

// A night that can't be picked up is dropped, and the next one begins.
fn Texts.night_to_play(self, best: Outcome?, known: Night?) -> Night {
  diary = @diary()
  if diary is some(found) and found.replay(known: known) is some(night) { return night }
  Night((@last_begun() else diary?.number else best?.number else 0) + 1)
}

fn Texts.has_ended(self, number: NightNumber, best: Outcome?) -> Bool {
  // The night that the fair would open is never shown before it's over, nor is any after it.
  claim if result and @night_to_play(best, none) returns next {
    number <= next.number and (number < next.number or next.is_over())
  }

  // A tab that couldn't save this night may still be in it.
  if @night is none and @last_begun() == number { return best?.number == number }
  current = @night_to_play(best, none)
  number < current.number or (number == current.number and current.is_over())
}
