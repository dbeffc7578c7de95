// Lemmas on which targets some fleet can meet, however large it has to be.
part of model

// The demand on each bench, which is a robot's factor once they're all in use.
pub spec fn Station.per_bench(self) -> Int { @factor(@benches - 1) }

// Those are the targets below the busiest station's capacity, and the capacity itself if there's no
// driving and no other station has work.
pub proof fn capacity_decides(exact: Model, busiest: Int, target: Rational) {
  require 0 <= busiest < exact.stations.size, exact.stations[busiest].demand() > 0
  require every station in exact.stations {
    station.per_bench() <= exact.stations[busiest].per_bench()
  }

  spec capacity = Rational.whole(3600).over(exact.seconds(exact.stations[busiest].per_bench()))
  spec is_alone = exact.drive == 0 and exact.stations.count(station => station.demand() > 0) <= 1
  claim exact.can_meet(target)
    == (not capacity.is_at_most(target) or (is_alone and target.is_at_most(capacity)))
}
