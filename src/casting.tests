import ./fixtures { crossing, staged }
import ./model { Sketch, gaps }
import ./script
import ./wording

test "the casting is one of the best that the model finds" (seed: u32) {
  sketch = Sketch.new(seed)
  plan = cast(script.read(sketch.text()))
  castings = sketch.castings()
  expect castings.has(plan.casting)
  expect castings.map(gaps).min() == plan.uncast.size
  expect plan.least_uncast == plan.uncast.size
}

test "a search that's cut short is still valid, and claims no more than is true" (seed: u32) {
  sketch = Sketch.new(seed)
  plan = cast_within(script.read(sketch.text()), each(0, 2))
  castings = sketch.castings()
  expect castings.has(plan.casting)
  expect castings.all(casting => gaps(casting) >= plan.least_uncast)
}

const one_long_or_two_short = """
  roles in Cloak: Narrator, Ox, Ass
  performer Ann: any
  0:00 enter Left: Narrator, Ox
  1:00 exit Left: Ox
  2:00 enter Left: Ass
  3:00 exit Left: Narrator, Ass
  """

test "a role is given up if that gets two others cast" {
  expect cast(staged(one_long_or_two_short)).casting == [none, 0, 0]
}

test "the director is told when the search was cut short" {
  plan = Plan.new(staged(one_long_or_two_short), [0, none, none], 1)
  expect wording.problems(plan).last()?.reasons
    == ["There were too many castings to try. Another might cover up to 1 more role."]
}

test "a role that needs a bridge goes to someone who will play that too" {
  play = staged("{crossing}\nperformer Ann: Guard\nperformer Bob: Page\nperformer Cy: any")
  expect cast(play).casting == [2, 2]
}

test "a play may have no performers" { expect cast(staged(crossing)).uncast.size == 2 }
