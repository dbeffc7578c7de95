import ./helpers { number }

type Thousandths = Int where 2 <= it <= 1_000_000_000
type Places = Int where 4 <= it <= 30

fn stated_capacity(capacity: Fraction) -> Text {
  busiest = Station {
    name: "pack",
    service_seconds: number("3600").div(capacity),
    visits_per_order: number("1"),
  }

  (_, some(rest)) = beyond_capacity(busiest).cut_text("capacity of ") else panic("it's stated")
  rest.trim_suffix(" orders an hour")
}

fn decimal(thousandths: Int) -> Text { "{thousandths / 1000}.{(thousandths % 1000).zero_pad(3)}" }

test "a refusal states the highest target of three places that's allowed" (
  thousandths: Thousandths,
  places: Places,
) {
  (on, below) = (decimal(thousandths), decimal(thousandths - 1))
  expect stated_capacity(number(on)) == on
  expect stated_capacity(number(on + "0".repeat(places - 4) + "1")) == on
  expect stated_capacity(number(below + "9".repeat(places - 3))) == below
}
