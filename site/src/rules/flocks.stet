// Takes every herd in the register through a winter, and then through the spring's births.
import ./care { Care }
import ./land { Household, Valley }
import ./register { Herd, Register }
import ./stock { Percent, Stock }
import ./weather { Sky, Winter }
import ./young { Division, Share, born_to, divide }

// What a winter did to one herd.
pub data Toll { herd: Herd, valley: Valley, winter: Winter, fat: Percent, left: Stock, lost: Stock }

// `cares` has every keeper in it, and `camp` is where the family spends the winter.
pub data Wintering { sky: Sky, camp: Valley, cares: Map<Household, Care> }

fn Wintering.toll_on(self, herd: Herd, animals: Stock) -> Toll {
  valley = herd.keeper.valley(@camp)
  winter = @sky.over(valley).winter
  care = @cares.get(herd.keeper) else panic("a keeper has no care")
  lost = care.deaths(winter, animals)
  Toll { herd, valley, winter, fat: care.fat, left: animals.minus(lost), lost }
}

pub fn pass_winter(edit register: Register, wintering: Wintering) -> List<Toll> {
  proved require every keeper: Household { wintering.cares.has(keeper) }

  // No herd is passed over, and each loses just what's reported.
  claim result.map(toll => toll.herd) == old register.herds()
  claim every toll in result {
    register.stock(toll.herd) == toll.left
      and toll.left.plus(toll.lost) == old register.stock(toll.herd)
  }

  claim every herd: Herd {
    if old register.stock(herd) == Stock {} {
      register.stock(herd) == Stock {}
    } else {
      any toll in result { toll.herd == herd }
    }
  }

  claim every later in 0..result.size {
    every earlier in 0..later { result[earlier].herd != result[later].herd }
  }

  // A herd is where its keeper is, and faces that valley's winter, whoever owns it.
  claim every toll in result {
    toll.valley == toll.herd.keeper.valley(wintering.camp)
      and toll.winter == wintering.sky.over(toll.valley).winter
  }

  // Its dead are those of that winter, under its keeper's care.
  claim every toll in result {
    wintering.cares.get(toll.herd.keeper) is some(care)
      and toll.lost == care.deaths(toll.winter, old register.stock(toll.herd))
      and toll.fat == care.fat
  }

  // So herds in the same valley face the same winter.
  claim every a in result {
    every b in result { a.valley != b.valley or a.winter == b.winter }
  }

  tolls = register.herds().map(herd => wintering.toll_on(herd, register.stock(herd)))
  for at, toll in tolls {
    invariant every i in 0..tolls.size {
      if i < at {
        register.stock(tolls[i].herd) == tolls[i].left
      } else {
        register.stock(tolls[i].herd) == old register.stock(tolls[i].herd)
      }
    }

    register.remove(toll.herd, toll.lost) catch _ { panic("more died than there were") }
  }

  tolls
}

// A herd's young, and who got them.
pub data Birth { herd: Herd, young: Division }

// The owner's young stay in the herd with their mothers, and the keeper's join the keeper's own.
pub fn give_birth(edit register: Register, toll: Toll, share: Share) -> Birth {
  spec herd = toll.herd
  spec keepers = Herd { owner: herd.keeper, keeper: herd.keeper }
  spec born = born_to(toll.left, toll.winter, toll.fat)
  claim result.herd == herd
  claim result.young
    == if herd == keepers {
      Division { to_owner: born, to_keeper: Stock {} }
    } else {
      divide(born, share)
    }

  claim register.stock(herd) == (old register.stock(herd)).plus(result.young.to_owner)
  claim if herd != keepers {
    register.stock(keepers) == (old register.stock(keepers)).plus(result.young.to_keeper)
  }

  claim every other: Herd {
    other == herd or other == keepers or register.stock(other) == old register.stock(other)
  }

  all_young = born_to(toll.left, toll.winter, toll.fat)
  keeper = toll.herd.keeper
  young = if toll.herd.owner == keeper {
    Division { to_owner: all_young, to_keeper: Stock {} }
  } else {
    divide(all_young, share)
  }

  register.add(toll.herd, young.to_owner)
  register.add(Herd { owner: keeper, keeper }, young.to_keeper)
  Birth { herd: toll.herd, young }
}
