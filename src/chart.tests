import ./casting
import ./fixtures { staged, trio }
import ./model { Sketch }
import ./script

const pair = "{trio}\nperformer Ann: Angel, Shepherd\nperformer Bob: Ox"

fn chart_of(lines: Str) -> Text { draw(casting.cast(staged(lines)), 5) }

// The play takes 20:00 over 1,100 pixels, from x = 250. Lanes are 84 high, from y = 144.
test "a segment is drawn at its time, in its performer's lane" {
  svg = chart_of(pair)
  expect svg.contains(`<rect x="470" y="162" width="55" height="42"`)
  expect svg.contains(`<rect x="250" y="246" width="82" height="42"`)
}

test "a change undresses at the door it left by, walks, dresses and waits" {
  svg = chart_of(pair)
  expect svg.count("class='change'") == 1
  expect svg.contains("M305 172C305 159 332 159 332 172")
  expect svg.contains("M332 172C387 172 387 193 442 193")
  expect svg.contains("M442 193C442 183 460 183 460 193")
  expect svg.contains("M460 193H470")
}

test "names are escaped" {
  svg = chart_of("title: <Tom> & Co\n{pair.replace("Ox", "</title><b>")}")
  expect svg.contains("&lt;Tom&gt; &amp; Co") and not svg.contains("<b>")
}

test "each appearance that's cast is drawn once" (seed: u32) {
  plan = casting.cast(script.read(Sketch.new(seed).text()))
  expect draw(plan, 5).count(`class="role"`)
    == plan.play.appearances.count(appearance => plan.casting[appearance.role] is not none)
}
