import random { Rng }
import ../tables/prescription

// A length of up to 20 mm in picometres, which has from three to nine decimal places.
fn any_picometres(edit rng: Rng) -> Int {
  step = 10.pow(if rng.chance(0.5) { 6 } else { rng.below(6) })
  (1000 + rng.below(19_000)) * 1_000_000 + rng.below(10) * step
}

fn in_mm(picometres: Int) -> Text {
  "{picometres / 1_000_000_000}.{(picometres % 1_000_000_000).zero_pad(9)}"
}

test "a pasted length keeps its places and is counted if it's finer, even if doubled or added to" (
  seed: u32,
) {
  var rng = random.new(seed)
  for _ in 0..20 {
    [radius, gap, beyond_stop, half] =
      List.filled_by(4, _ => any_picometres(edit rng)) else panic("there are four")
    text = [
      "Radius,Thickness,Glass,Semi-diameter",
      "{in_mm(radius)},2,F2,{in_mm(half)}",
      "flat,{in_mm(gap)},air,5",
      "flat,{in_mm(beyond_stop)},air,4.0001",
      "50,2,F2,5",
      "flat,40.0001,air,5",
    ].join("\n")

    rows = prescription.read(text).rows
    found: List<Text> = [rows[0].radius, rows[1].thickness, rows[0].diameter]
    lengths = [radius, gap + beyond_stop, 2 * half]
    for at, length in lengths {
      expect (figures.number(found[at]) else 0.0).to_fixed(9) == in_mm(length)
    }

    // The stop's width and the last thickness aren't kept, so they don't count.
    expect count_rounded(rows) == lengths.count(length => length % 1_000_000 != 0)
  }
}
