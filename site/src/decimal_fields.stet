// The fields that take a decimal. A phone's keypad may have only a comma, so they accept that as
// the point. Anything else is left for Stet to read, which takes "1,000" for a thousand.
//
// What was typed stays in its field, since "1,0" may be on its way to "1,000". Neither a view nor
// a function can take a draft of just any type, so each kind of number has a view that stores it.
import decimal
import editing { Draft }
import unicode
import ../../share/grid { Coordinate }
import ../../share/setup { Spread, Tolerance }
import ../../share/waves { Speed }
import ../../src/team { Distance }

// If this is a plain number with a comma before its last one or two digits, returns it with a point
// there.
fn with_point(typed: Str) -> Text? {
  (whole, some(fraction)) = unicode.trim(typed).cut(',') else return none
  if not (1 <= fraction.size <= 2 and fraction.bytes.all(it => it.is_digit())) { return none }
  number = "{whole}.{fraction}"
  if decimal.read(number, 2) is none { none } else { number }
}

// What was typed, and the same number with a point.
data Reading { typed: Text, number: Text }

view DecimalInput(on.comma: Reading, ...input) {
  <input
    inputmode="decimal"
    required
    on.input={if with_point(value) is some(number) { on.comma(Reading { typed: value, number }) }}
    ...
  />
}

pub view DistanceInput(edit number: Draft<Distance>, ...input) {
  <DecimalInput
    value={edit @number}
    on.comma={editing.enter(edit @number, value.number, shown: value.typed)}
    ...
  />
}

pub view CoordinateInput(edit number: Draft<Coordinate>, ...input) {
  <DecimalInput
    value={edit @number}
    on.comma={editing.enter(edit @number, value.number, shown: value.typed)}
    ...
  />
}

pub view SpeedInput(edit number: Draft<Speed>, ...input) {
  <DecimalInput
    value={edit @number}
    on.comma={editing.enter(edit @number, value.number, shown: value.typed)}
    ...
  />
}

pub view ToleranceInput(edit number: Draft<Tolerance>, ...input) {
  <DecimalInput
    value={edit @number}
    on.comma={editing.enter(edit @number, value.number, shown: value.typed)}
    ...
  />
}

pub view SpreadInput(edit number: Draft<Spread>, ...input) {
  <DecimalInput
    value={edit @number}
    on.comma={editing.enter(edit @number, value.number, shown: value.typed)}
    ...
  />
}
