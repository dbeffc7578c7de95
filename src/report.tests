import ./helpers { number, simple_totals }

type Thousandths = Int where 2 <= it <= 1_000_000_000
type Places = Int where 4 <= it <= 30

fn stated_capacity(capacity: Fraction) -> Text {
  busiest = Station {
    name: "pack",
    service_seconds: number("3600").div(capacity),
    visits_per_order: number("1"),
  }

  message = out_of_reach(OutOfReach { busiest, is_beyond_capacity: true })
  (_, some(rest)) = message.cut_text("capacity of ") else panic("it's stated")
  rest.trim_suffix(" orders an hour")
}

fn decimal(thousandths: Int) -> Text { "{thousandths / 1000}.{(thousandths % 1000).zero_pad(3)}" }

test "a refusal states the highest target of three places that isn't beyond capacity" (
  thousandths: Thousandths,
  places: Places,
) {
  (on, below) = (decimal(thousandths), decimal(thousandths - 1))
  expect stated_capacity(number(on)) == on
  expect stated_capacity(number(on + "0".repeat(places - 4) + "1")) == on
  expect stated_capacity(number(below + "9".repeat(places - 3))) == below
}

type SmallFleet = Int where 1 <= it <= 20

// Returns the fleet's throughput as the table, the recommendation and the shortfall each give it.
fn stated_throughputs(totals: Totals, fleet: Fleet) -> List<Text> {
  sentences = [recommendation(totals, fleet), shortfall(totals)]
  [row(totals, fleet)[1]] + sentences.map(sentence => {
    (start, _) = sentence.cut_text(" orders an hour")
    "{start.words().last() else panic("it's stated")}"
  })
}

test "a throughput is stated as the highest target of three places that the fleet meets" (
  thousandths: Thousandths,
  fleet: SmallFleet,
) {
  for nines in 0..=30 {
    exact = number(decimal(thousandths) + "9".repeat(nines))

    // Two equal stations reach n / (n + 1) of their capacity.
    demand = number("{3600 * fleet}").div(number("{fleet + 1}")).div(exact)
    totals = simple_totals([demand, demand], fleet)
    is_missed = number(decimal(thousandths + 1)).exceeds(totals.orders_per_hour(fleet))
    expected = decimal(if is_missed { thousandths } else { thousandths + 1 })
    expect stated_throughputs(totals, fleet) == List.filled(3, expected)
  }
}
