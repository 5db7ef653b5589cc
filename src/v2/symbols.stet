// Codes a list that has few different values, as each one's place in a dictionary.
//
//   the size of the dictionary and its values, commonest first, all as varints
//   the places, as Rice codes
import cursor { Cursor }
import leb128
import ../damage { Damage }
import ./rice

pub const max_count = 1 << 12

const slot_bits = 13

data Entry { value: u32, uses: u16, number: u16 }

pub fn write(values: [u32], edit out: List<u8>) {
  require values.size <= max_count

  // A slot holds an entry's number, or 0 if it's free.
  var slots = [u16(0); 1 << slot_bits], entries = List<Entry>()
  var places = List.filled(values.size, u16(0))
  for i, value in values {
    var slot = Int((value *% 0x9e37_79b1) >> (32 - slot_bits))
    while slots[slot] != 0 and entries[slots[slot] - 1].value != value {
      slot = (slot + 1) % slots.size
    }

    if slots[slot] == 0 {
      slots[slot] = u16(entries.size + 1)
      entries.push(Entry { value, uses: 0, number: slots[slot] })
    }

    entries[slots[slot] - 1].uses += 1
    places[i] = slots[slot]
  }

  entries.sort_by(entry => -Int(entry.uses))
  leb128.put(edit out, u64(entries.size))
  var place_of = List.filled(entries.size + 1, u16(0))
  for place, entry in entries {
    leb128.put(edit out, entry.value)
    place_of[entry.number] = u16(place)
  }

  for edit place in places { place = place_of[place] }
  rice.write_numbers(places, edit out)
}

pub fn read(edit input: Cursor, count: Size) -> List<u32> {
  claim if succeeds { result.size == count }

  size = input.varint_size()
  if size > count { fail Damage.malformed }
  dictionary = List.filled_by(size, _ => u32.of(input.varint_size()) else fail Damage.malformed)
  places = rice.read_numbers(edit input, count)
  List.filled_by(count, i => dictionary.get(places[i]) else fail Damage.malformed)
}
