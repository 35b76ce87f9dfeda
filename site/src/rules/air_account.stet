// Where the air is, in the whole liters that the page shows.
import ./air { Air, in_bubbles, in_pockets }

pub table Place | label: Str {
  tank          | "Tank"
  diver         | "Diver"
  bubbles       | "Bubbles"
  pockets       | "Pockets"
  sky           | "Sky"
}

pub data Share { key place: Place, liters: Int }

fn amount_in(air: Air, place: Place) -> Int {
  match place {
    :tank => air.tank
    :diver => air.lungs + air.vest
    :bubbles => air.bubbles.sum(bubble => bubble.amount)
    :pockets => air.pockets.sum(pocket => pocket.amount)
    :sky => air.sky
  }
}

pub fn whole_liters(amount: Int) -> Int { (amount + 500) / 1000 }

// Rounding each share by itself would make air seem to come and go, so this rounds running totals.
pub fn shares_of(air: Air) -> List<Share> {
  claim result.sum(share => share.liters) == whole_liters(air.total)

  // These don't rely on the helpers that the code uses.
  spec amounts = [
    air.tank,
    air.lungs + air.vest,
    in_bubbles(air.bubbles),
    in_pockets(air.pockets),
    air.sky,
  ]
  claim result.map(share => share.place) == [:tank, :diver, :bubbles, :pockets, :sky]
  claim every i, share in result { (share.liters * 1000 - amounts[i]).abs() < 1000 }
  claim (result.sum(share => share.liters) * 1000 - air.total).abs() <= 500

  var counted = 0
  tank = next_share(air, :tank, edit counted)
  diver = next_share(air, :diver, edit counted)
  bubbles = next_share(air, :bubbles, edit counted)
  pockets = next_share(air, :pockets, edit counted)
  sky = next_share(air, :sky, edit counted)
  [tank, diver, bubbles, pockets, sky]
}

fn next_share(air: Air, place: Place, edit counted: Int) -> Share {
  before = whole_liters(counted)
  counted += amount_in(air, place)
  Share { place, liters: whole_liters(counted) - before }
}
