// A row is read as a few steps, such as "k3", "ssk" or "[yo, k2tog] 5 times".
import ./needle { Edge }
import ./repeat { Repeat }

pub type Step =
  | join_ball
  | plain(count: Size)
  | repeat(repeat: Repeat, times: Size)
  | decrease(edge: Edge, count: Size)
  | increase(edge: Edge, count: Size)
  | loop_on(edge: Edge, count: Size)
  | cast_on(edge: Edge, count: Size)
  | bind_off(edge: Edge, count: Size)
  | bind_off_and_slip(edge: Edge, count: Size)
  | bind_off_all(edge: Edge, count: Size)

// How many stitches the step takes from the left needle. To bind a stitch off, it's passed over the
// next one, so binding off four works five stitches and leaves one, unless that's slipped back. An
// increase is a kfb or a pfb, and looping on increases without a stitch to work into.
pub fn Step.uses(self) -> Int {
  match self {
    :plain(count) | :increase(_, count) => count
    :bind_off_and_slip(_, count) | :bind_off_all(_, count) => count
    :repeat(repeat, times) => times * repeat.width
    :decrease(_, count) => 2 * count
    :join_ball | :loop_on(_, _) | :cast_on(_, _) => 0
    :bind_off(_, count) => count + 1
  }
}

// How many stitches the step leaves on the right needle.
pub fn Step.makes(self) -> Int {
  match self {
    :plain(count) | :decrease(_, count) | :loop_on(_, count) | :cast_on(_, count) => count
    :repeat(repeat, times) => times * repeat.width
    :increase(_, count) => 2 * count
    :bind_off(_, _) => 1
    :join_ball | :bind_off_and_slip(_, _) | :bind_off_all(_, _) => 0
  }
}

// The number in the step's words.
pub fn Step.count(self) -> Int {
  match self {
    :join_ball => 1
    :plain(count) | :repeat(_, count) | :decrease(_, count) | :increase(_, count) => count
    :loop_on(_, count) | :cast_on(_, count) => count
    :bind_off(_, count) | :bind_off_and_slip(_, count) | :bind_off_all(_, count) => count
  }
}

pub spec fn used_by(steps: [Step]) -> Int { steps.sum(step => step.uses()) }
pub spec fn made_by(steps: [Step]) -> Int { steps.sum(step => step.makes()) }

// Nobody can knit minus two stitches, however well that would make a row add up.
pub spec fn are_workable(steps: [Step]) -> Bool { steps.all(step => step.count() >= 1) }

pub spec fn has_no_repeat(steps: [Step]) -> Bool { steps.all(step => step is not :repeat(_, _)) }

// The step is either workable or empty.
pub spec fn Step.is_sound(self) -> Bool { @count() >= 1 or (@uses() == 0 and @makes() == 0) }

// Adds a step, unless there's nothing to it. Plain stitches join any that come just before them.
pub fn add(edit steps: List<Step>, take step: Step) {
  proved require step.is_sound()
  claim used_by(steps) == used_by(old steps) + step.uses()
  claim made_by(steps) == made_by(old steps) + step.makes()
  claim if are_workable(old steps) { are_workable(steps) }
  claim if has_no_repeat(old steps) and step is not :repeat(_, _) { has_no_repeat(steps) }

  if step.count() < 1 { return }
  if step is :plain(count) and steps.last() is some(:plain(earlier)) {
    steps[steps.size - 1] = :plain(earlier + count)
  } else {
    steps.push(step)
  }
}
