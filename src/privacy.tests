// These tests show what a resident's own answers do give away. NOTES.md's "What can be worked out"
// and the details form's notice say so, and have to change if they do.
import server/scenarios { TestClient, anonymous }
import ../share/background { AgeGroup, Background }
import ../share/districts { District }
import ../share/mix { Minimum, Mix, person }
import ./access { Standing }
import ./account { joined }
import ./helpers/actions { asking_for, edit_plan, leaving, lists, post, reopening, standing_of }
import ./helpers/plans { plan_for }
import ./helpers/scenes { back_to_back, canceled_water, three_lines }
import ./helpers/users { facilitator, resident }
import ./main { play }
import ./tables

with scenarios

const promised: List<District> = [:maipu, :nunoa, :renca, :arica]

// Ann sits down at a table with a minimum of one for each age group and for each of four districts.
fn table_with_ann(seats: Int, anns: Background) -> Text {
  mix = Mix {
    seats,
    ages: AgeGroup.all.map(group => Minimum { group, count: 1 }),
    districts: promised.map(group => Minimum { group, count: 1 }),
  }

  id = post(facilitator("fran"), plan_for("Water", mix: mix))
  expect resident("ann", anns.age, anns.district).send(asking_for(id))
  id
}

// Eve asks for no seat, and only tries all 16 details as her own. Returns those that would get one.
fn details_with_room(seats: Int, anns: Background) -> List<Background> {
  id = table_with_ann(seats, anns)
  eve = joined("eve")
  AgeGroup.all
    .flat_map(age => promised.map(district => person(age, district)))
    .filter(tried => { standing_as(eve, id, tried) is :would_be_seated })
}

fn standing_as(eve: TestClient, id: Str, tried: Background) -> Standing {
  eve.send(Server.seats.set_background(tried))
  standing_of(eve, id)
}

test "once every empty seat is kept, trying many details can reveal even the first guest's" {
  anns = each(person(:from_30, :renca), person(:from_60, :maipu))
  play(() => {
    with_room = details_with_room(4, anns)
    expect AgeGroup.all.filter(age => not with_room.any(it => it.age == age)) == [anns.age]
    expect promised.filter(home => not with_room.any(it => it.district == home)) == [anns.district]
  })
}

// So a limit on changes of details would have to be very low to help.
test "five well-chosen tries are enough" {
  anns = person(AgeGroup.all[each(0..4)], promised[each(0..4)])
  play(() => {
    (id, eve) = (table_with_ann(4, anns), joined("eve"))
    refused = [0, 1, 2, 3].filter(
      i => standing_as(eve, id, person(AgeGroup.all[i], promised[i])) is :would_wait
    )

    // One of those refusals was for Ann's age, and one for her district.
    (first, last) = (refused[0], refused[refused.size - 1])
    guess = person(AgeGroup.all[first], promised[last])
    expect anns
      == if standing_as(eve, id, guess) is :would_wait {
        guess
      } else {
        person(AgeGroup.all[last], promised[first])
      }
  })
}

test "what a table lacks tells any facilitator its first guest's details, even with seats to spare" {
  play(() => {
    id = table_with_ann(12, person(:from_30, :renca))
    needs = copy facilitator("gabi").send(Server.tables.one(id)).needs
    expect needs.ages.filter(it => it.missing == 0).map(it => it.group) == [:from_30]
    expect needs.districts.filter(it => it.missing == 0).map(it => it.group) == [:renca]
  })
}

test "while a seat is open to anyone, all details get the same answer" {
  play(() => {
    expect details_with_room(5, person(:from_30, :renca)).size == 16
  })
}

test "if every seat is promised to one group, the counts alone tell a visitor who is in it" {
  (age, counts) = each((AgeGroup.from_60, (1, 0)), (AgeGroup.from_30, (0, 1)))
  play(() => {
    mix = Mix { seats: 2, ages: [Minimum { group: :from_60, count: 2 }], districts: [] }
    id = post(facilitator("fran"), plan_for("Water", mix: mix))
    _ = resident("ann", age, :renca).send(asking_for(id))
    availability = anonymous().send(Server.sessions.one(id)).availability
    expect (availability.seated, availability.waiting) == counts
  })
}

test "the counts tell a visitor that whoever moved up was also in an overlapping line" {
  play(() => {
    scene = three_lines()
    expect anonymous().send(Server.sessions.one(scene.pensions)).availability.waiting == 2
    scene.ann.send(leaving(scene.water, :seat))
    expect anonymous().send(Server.sessions.one(scene.pensions)).availability.waiting == 1
  })
}

test "a facilitator who opens a seat at some hour learns who in line has another then" {
  (hour, seen) = each(("20:00", "ann dee cy |"), ("16:30", "ann dee bo | cy"))
  play(() => {
    scene = back_to_back()
    edit_plan(scene.gabi, scene.health, at: hour, seats: 3)
    expect lists(scene.gabi, scene.health) == seen
  })
}

test "a facilitator who reopens a session learns who has taken another seat at that hour" {
  (hour, seen) = each(("19:00", "bo cy | dee"), ("16:30", "ann bo | cy dee"))
  play(() => {
    scene = canceled_water()
    expect scene.guests[0].send(
      asking_for(post(facilitator("gabi"), plan_for("Pensions", at: hour)))
    )
    scene.fran.send(reopening(scene.water))
    expect lists(scene.fran, scene.water) == seen
  })
}
