// The six boats. Each is known by its berth, counted from the left.

pub const fleet_size = 6

pub type Berth = Int where 0 <= it < fleet_size

pub const berths: [Berth; fleet_size] = [0, 1, 2, 3, 4, 5]

claim every berth: Berth { berths.count_of(berth) == 1 }

pub table boat_name(berth: Berth) -> Str {
  0    => "Avocet"
  1    => "Bittern"
  2    => "Curlew"
  3    => "Dunlin"
  4    => "Eider"
  else => "Fulmar"
}
