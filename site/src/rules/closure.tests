import ./grid { at }
import ./helpers {
  SpotNumber, barricades_at, east_of, middle_of_maple, mouth_of_wren_court, south_of,
}
import ./larkfield

fn closed_streets(barricades: [Step]) -> List<Text> {
  find(larkfield.town, barricades).stretches.map(stretch => stretch.street)
}

fn gaps_left_by(barricades: [Step]) -> List<Step> {
  find(larkfield.town, barricades).gaps(larkfield.town, barricades)
}

test "each kind of impact is told apart" {
  closure = find(larkfield.town, middle_of_maple)
  expect closure.impact_at(at(7, 7)) == :unaffected
  expect closure.impact_at(at(8, 7)) == :inside
  expect closure.impact_at(at(9, 5)) == :cut_off
  expect closure.impact_at(at(13, 4)) == :no_way_out
  expect closure.impact_at(at(14, 10)) == :no_way_in
  expect closed_streets(middle_of_maple) == ["Maple Street"]
}

test "a dead end with its own barricade is the closure" {
  expect closed_streets([mouth_of_wren_court]) == ["Wren Court"]
}

test "a closure can go round a corner" {
  corner = [east_of(2, 7), south_of(5, 5), east_of(5, 7), south_of(5, 7)]
  expect closed_streets(corner) == ["Maple Street", "Birch Street"]
}

test "a junction can be closed by itself" {
  square = [east_of(4, 7), south_of(5, 6), east_of(5, 7), south_of(5, 7)]
  expect closed_streets(square) == ["Maple Street", "Birch Street"]
}

test "a closed piece of street is listed even if both its ends are in other closures" {
  barricades = [
    east_of(8, 7),
    east_of(10, 7),
    Step { from: at(9, 5), to: at(9, 4) },
    south_of(10, 9),
  ]
  expect closed_streets(barricades) == ["Wren Court", "Tanner Row", "Maple Street", "Wren Court"]
}

test "a one-way street needs a barricade at each end" {
  expect closed_streets([south_of(13, 1)]).is_empty()
  expect closed_streets([south_of(13, 1), south_of(13, 6)]) == ["Mill Lane"]
}

test "the gaps are the side streets that carry traffic, and not the dead ends" {
  expect gaps_left_by([east_of(7, 7), east_of(14, 7)]) == [south_of(13, 6), south_of(10, 7)]
  expect gaps_left_by(middle_of_maple).is_empty()
}

test "the road between two closures has no gaps to fill" {
  expect gaps_left_by([east_of(1, 7), east_of(3, 7), east_of(6, 7), east_of(8, 7)]).is_empty()
}

test "a home has an impact just when it's affected" (chosen: List<SpotNumber>) {
  barricades = barricades_at(chosen)
  closure = find(larkfield.town, barricades)
  affected = access.affected(larkfield.town, barricades)
  for home in larkfield.town.homes {
    expect (closure.impact_at(home.curb) != :unaffected) == affected.has(home.address)
  }
}

test "filling the gaps between two barricades on a street always closes it" {
  for street in larkfield.town.streets.filter(it => it.traffic != :main_road) {
    spots = street.steps()
    for i, first in spots {
      for last in spots[i + 1..] {
        closure = find(larkfield.town, [first, last] + gaps_left_by([first, last]))
        expect closure.has(first.to) and closure.has(last.from)
      }
    }
  }
}
