import ./parts { Packed, Part }
import ./steps { Count, Repeat, Step, Use }

pub fn part(id: Int, count: Count) -> Use { Use { item: :part(id), count } }
pub fn built(id: Int, count: Count) -> Use { Use { item: :built(id), count } }

pub fn step(id: Int, uses: [Use], repeat: Repeat = 1) -> Step { Step { id, uses, repeat } }

pub fn knob(id: Int, packed: Packed = 1) -> Part {
  Part { id, name: "Knob", shape: :fitting(:knob), packed }
}
