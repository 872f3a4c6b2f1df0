// Who takes an order that names nobody.
import ./pod { Dolphin, Task }
import ./season { Refusal, Season }

// Bolha is asked last, since he's the best fisher, and Rosa first if there may be a pond at the end
// of it.
pub fn volunteer(now: Season, task: Task) -> Dolphin {
  // Whoever it picks is free, or already has that thing to see to, and so wasn't told to fish.
  claim if succeeds and task != :fish {
    (now.order(result) is none and now.pond(result) is none)
      or now.task(result).item() == task.item()
  }

  claim (fails Refusal(:too_hungry)) == now.is_hungry
  claim if fails and not now.is_hungry { fails Refusal(:nobody_is_free) }
  claim if fails Refusal(:nobody_is_free) {
    every dolphin: Dolphin {
      now.order(dolphin) is not none or now.pond(dolphin) is not none
    }
  }

  if now.is_hungry { fail Refusal.too_hungry }
  if Dolphin.all.first_where(dolphin => now.task(dolphin).item() == task.item()) is some(busy) {
    return busy
  }

  preferred: [Dolphin; pod.size] = match task {
    :pinch(_) => [:pipa, :rosa, :tuca, :bolha]
    :wedge(_, _) if now.risk(task) is none => [:tuca, :rosa, :pipa, :bolha]
    else => [:rosa, :pipa, :tuca, :bolha]
  }

  preferred.first_where(dolphin => now.pond(dolphin) is none and now.order(dolphin) is none)
    else fail Refusal.nobody_is_free
}
