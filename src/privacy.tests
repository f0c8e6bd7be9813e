// These tests show what a resident's own answers do give away. NOTES.md's first question tells the
// owner so, and has to change if they do.
import server/scenarios { anonymous }
import ../share/background { AgeGroup, Background }
import ../share/districts { District }
import ../share/mix { Minimum, Mix, person }
import ./account { joined }
import ./hosting { facilitator, plan_for }
import ./main { play }
import ./seats { asking_for, resident, standing_of }

with scenarios

const promised: List<District> = [:maipu, :nunoa, :renca, :arica]

// Ann sits down at a table with a minimum of one for each age group and for each of four districts.
// Eve asks for no seat, and only tries all 16 details as her own. Returns those that would get one.
fn details_with_room(seats: Int, anns: Background) -> List<Background> {
  mix = Mix {
    seats,
    ages: AgeGroup.all.map(group => Minimum { group, count: 1 }),
    districts: promised.map(group => Minimum { group, count: 1 }),
  }

  id = facilitator("fran").send(Server.hosting.post(plan_for("Water", mix: mix)))
  expect resident("ann", anns.age, anns.district).send(asking_for(id))
  eve = joined("eve")
  AgeGroup.all.flat_map(age => promised.map(district => person(age, district))).filter(tried => {
    eve.send(Server.seats.set_background(tried))
    standing_of(eve, id) is :would_be_seated
  })
}

test "once every empty seat is kept, trying many details can reveal even the first guest's" {
  anns = each(person(:from_30, :renca), person(:from_60, :maipu))
  play(() => {
    with_room = details_with_room(4, anns)
    expect AgeGroup.all.filter(age => not with_room.any(it => it.age == age)) == [anns.age]
    expect promised.filter(home => not with_room.any(it => it.district == home)) == [anns.district]
  })
}

test "while a seat is open to anyone, all details get the same answer" {
  play(() => {
    expect details_with_room(5, person(:from_30, :renca)).size == 16
  })
}

test "if every seat is promised to one group, the counts alone tell a visitor who is in it" {
  (age, counts) = each((AgeGroup.from_60, (1, 0)), (AgeGroup.from_30, (0, 1)))
  play(() => {
    mix = Mix { seats: 2, ages: [Minimum { group: :from_60, count: 2 }], districts: [] }
    id = facilitator("fran").send(Server.hosting.post(plan_for("Water", mix: mix)))
    _ = resident("ann", age, :renca).send(asking_for(id))
    availability = anonymous().send(Server.sessions.one(id)).availability
    expect (availability.seated, availability.waiting) == counts
  })
}
