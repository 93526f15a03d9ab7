// The form for the ropes and the sketch's scale.
import ./lengths { number, parse_allowance, parse_distance }
import ./ropes { Gear }
import ./topo { Topo }

// The fields as they're typed, in meters.
pub data Form { rope: Text, second_rope: Text, reserve: Text, cut: Text, scale: Text }

pub table Mistake | message: Str {
  rope            | "The rope has to be from 0.1 to 10000 m."
  second_rope     | "The second rope has to be from 0.1 to 10000 m, or blank."
  reserve         | "The reserve has to be from 0 to 10000 m."
  cut             | "The length that's lost has to be from 0 to 10000 m."
  scale           | "A row has to be from 0.1 to 10000 m."
}

pub fn Form.of_topo(sketch: Topo) -> Form {
  Form {
    rope: number(sketch.gear.rope),
    second_rope: if sketch.gear.second_rope is some(meters) { number(meters) } else { "" },
    reserve: number(sketch.gear.reserve),
    cut: number(sketch.gear.cut),
    scale: number(sketch.scale),
  }
}

pub fn Form.read(self) -> (Gear, lengths.Distance) {
  gear = Gear {
    rope: parse_distance(@rope) else fail Mistake.rope,
    second_rope: if @second_rope.is_blank() {
      none
    } else {
      parse_distance(@second_rope) else fail Mistake.second_rope
    },
    reserve: parse_allowance(@reserve) else fail Mistake.reserve,
    cut: parse_allowance(@cut) else fail Mistake.cut,
  }

  (gear, parse_distance(@scale) else fail Mistake.scale)
}

test "a form that's left alone changes nothing" (gear: Gear, scale: lengths.Distance) {
  expect Form.of_topo(Topo { ..Topo.blank(), gear, scale }).read() == (gear, scale)
}

test "a mistake names its field" {
  form = Form.of_topo(Topo.blank())
  expect Form { ..form, rope: "0" }.read() fails :rope
  expect Form { ..form, second_rope: "yes" }.read() fails :second_rope
  expect Form { ..form, reserve: each("", "-1") }.read() fails :reserve
  expect Form { ..form, cut: "-5" }.read() fails :cut
  expect Form { ..form, scale: "0" }.read() fails :scale
}
