// What the page says about the things that happen in the mine, and how it writes its figures.
import ../mine/foreman { Job }
import ../mine/mine { Mine }
import ../play/aim { Aim }
import ../play/hand { Intent, Outcome }
import ../play/viewpoint { Focus }
import ../rules/geology { Grade, Level, is_ore, layers }
import ../rules/ramps { Ramp, gentle_meters }
import ../rules/score { Verdict }
import ../rules/stock { TruckId, pile_capacity }
import ./report { Report, Status }

pub const instructions =
  "Click a layer to place a shovel. Drag along a wall to draw a ramp down it."

pub const in_the_way = "Another ramp is in the way."

fn rock(level: Level) -> Text { layers[level].name.lower_ascii() }

pub fn hint(mine: Mine, intent: Intent?, focus: Focus, is_keyed: Bool) -> Text {
  claim if intent is some(:carry(_, some(to))) and not mine.is_closed() {
    result.contains("on the {rock(to.level)}")
  }

  if mine.is_closed() { return epitaph(mine) }
  match intent {
    none | some(:tap(_)) if focus is :truck(id) and not is_keyed => commentary(mine, id)
    none => instructions
    some(:begin_drawing) => "Keep going along the wall."
    some(:draw(_, false)) => in_the_way
    some(:draw(ramp, true)) if is_keyed => "{describe(ramp)} Press Q to build it."
    some(:draw(ramp, true)) => describe(ramp)
    some(:carry(_, some(to))) if is_keyed =>
      "Press M or E to put the shovel on the {rock(to.level)}, or Escape to leave it where it is."
    some(:carry(_, some(to))) => "Let go to put the shovel on the {rock(to.level)}."
    some(:carry(_, none)) => "Drag the shovel onto a layer, or let go to leave it where it is."
    some(:empty_handed) => "The foreman has retired that shovel."
    some(:tap(aim)) => tap_hint(mine, aim, is_keyed)
  }
}

fn epitaph(mine: Mine) -> Text {
  copper_tons = mine.works.stock.crusher.total.copper_grams / 1_000_000
  seconds = mine.age.round().to_int_clamped()
  time = "{seconds / 60} min {seconds % 60} s"
  score = score_text(mine.works.mill.score.percent())
  "The mine is dug out, and rain is filling the pit. It took {time}, and gave {copper_tons.with_commas()} tons of copper. Your score is {score}. Start over to dig another."
}

// A reading is in hundredths of a percent.
pub fn reading_text(reading: Int?) -> Text {
  hundredths = reading else return "none"
  "{hundredths / 100}.{(hundredths % 100).zero_pad(2)}%"
}

// A layer's grade or the target, as a percentage with two decimals.
pub fn grade_text(grade: Grade) -> Text { reading_text((grade + 50) / 100) }

test grade_text {
  10_949 => "1.09%"
  10_950 => "1.10%"
  5_000  => "0.50%"
}

// A share is in thousandths. Even the smallest gets some trucks, so none is called 0%.
pub fn share_text(share: Int) -> Text {
  if share < 5 { "<1%" } else { "{(share + 5) / 10}%" }
}

test share_text {
  4   => "<1%"
  5   => "1%"
  284 => "28%"
}

pub fn score_text(score: Int?) -> Text { score.map(part => "{part}%") else "none" }

pub table verdict_text(verdict: Verdict) -> Str {
  :on_target => "On target"
  :too_rich  => "Too rich"
  :too_poor  => "Too poor"
}

pub fn remedies_text(figures: Report) -> Text {
  figures.remedies().map(ore => "{layers[ore.level].name} {status_text(ore.status)}").join(", ")
}

fn describe(ramp: Ramp) -> Text {
  if not ramp.is_steep() {
    return "A {ramp.meters} m ramp, which loaded trucks can climb."
  }

  "A {ramp.meters} m ramp, which only leads down. Loaded trucks need {gentle_meters} m."
}

fn tap_hint(mine: Mine, aim: Aim, is_keyed: Bool) -> Text {
  (click, drag) = if is_keyed { ("Press E", "Q") } else { ("Click", "drag") }
  match aim {
    :layer(level, _) => {
      layer = layers[level]
      worth = if is_ore(level) { "{grade_text(layer.grade)} copper" } else { "waste" }
      "{layer.name}, {worth}. {click} for a shovel, or {drag} for a ramp."
    }
    :ramp(ramp) => "{describe(ramp)} {click} to close it."
    :shovel(id) => {
      post = mine.works.roster.post(id) else return instructions
      coming = mine.errands().count(errand => errand.shovel == id).with_noun("truck", "trucks")
      carry = if is_keyed { "M" } else { "drag" }
      "A shovel on the {rock(post.level)}, with {coming} on the way. {click} to remove it, or {carry} to move it."
    }
    :pile(level) => describe_pile(mine, level)
  }
}

fn describe_pile(mine: Mine, level: Level) -> Text {
  tons = mine.works.stock.piles[level]
  "The {rock(level)} stockpile has {tons.with_commas()} of the {pile_capacity.with_commas()} tons that it can hold."
}

fn commentary(mine: Mine, id: TruckId) -> Text {
  bed = mine.works.stock.beds[id]
  load = "{bed.tons} tons of {rock(bed.level)}"
  doing = match mine.trucks[id].duty {
    :fetching(trip) => "was sent to the {rock(trip.level)}, which was furthest behind its share"
    :loading(_) => "is taking on {load}"
    :climbing(_) if bed.tons == 0 => "is climbing out empty"
    :climbing(_) => "is climbing out with {load}"
    :delivering(:crusher) => "is taking {load} to the crusher"
    :delivering(:pile) => "is taking {load} to its stockpile, since it would spoil the blend"
    :delivering(:heap(_, _)) => "is taking {load} to its tier of a heap"
    :tipping(_) => "is tipping its load"
    :reporting => "is going to the tower for orders"
    :going_home | :in_garage => "has no work, and is going home"
  }

  "Truck {id + 1} {doing}."
}

// Most of what the player does speaks for itself.
pub fn news_of(mine: Mine, outcome: Outcome) -> Text? {
  match outcome {
    :placed(level) | :moved(level) if mine.works.stock.pit.is_worked_out(level) =>
      "The {rock(level)} has all been dug."
    :placed(level) | :moved(level) if not mine.works.roads.serves(level) =>
      "No truck will come until each wall down to here has a ramp that it can climb."
    :placed(level) | :moved(level) if mine.works.stock.pit.room(level) == 0 =>
      "The layer above has to be cut back first."
    :none_left => "Every shovel is out. Click one to remove it."
    :too_short => "That's too short for a ramp. Drag along the wall, and not across it."
    :blocked => in_the_way
    :closed(_) => "The ramp is closed. Trucks that were sent by it can still get out."

    // A finger can't point without tapping.
    :looked_at_pile(level) => describe_pile(mine, level)
    :placed(_) | :moved(_) | :removed | :built(_) => none
  }
}

pub fn news_of_job(job: Job) -> Text? {
  match job {
    :build_ramp(ramp) => "The foreman has drawn a ramp through the {rock(ramp.level)}."
    :place_shovel(level, _) => "The foreman has put a shovel on the {rock(level)}."
    :clear_ramp(_) | :retire_shovel(_) => none
  }
}

pub table status_text(status: Status) -> Str {
  :buried     => "buried"
  :no_shovel  => "no shovel"
  :cut_off    => "cut off"
  :waiting    => "waiting"
  :working    => "working"
  :worked_out => "dug out"
}
