// What's in the parcels. The list is gone through in order, five to a day, and then starts over.
import ./marks { Care }
import ./round { DayNumber, orders_a_day }

pub table Goods  | title: Str                 | care: Care? {
  cheese         | "A wheel of cheese"        | none
  love_letters   | "Love letters"             | :urgent
  potatoes       | "Seed potatoes"            | none
  spectacles     | "Spare spectacles"         | :fragile
  cake           | "A birthday cake"          | :fragile
  fiddle_strings | "Fiddle strings"           | none
  cough_syrup    | "Cough syrup"              | :fragile
  chess_move     | "The next chess move"      | none
  wool           | "Knitting wool"            | none
  library_book   | "A very late library book" | :urgent
  lamp_wicks     | "Lamp wicks"               | none
  plum_jam       | "Plum jam"                 | :fragile
  boot           | "One left boot"            | none
  invitations    | "Wedding invitations"      | :urgent
  tide_tables    | "Tide tables"              | :urgent
  coffee         | "Good coffee"              | none
  tax_demand     | "A tax demand"             | :urgent
}

// `position` is the parcel's place in the day's mailbag, from 0.
pub fn packed_on(day_number: DayNumber, position: Size) -> Goods {
  Goods.all[((day_number - 1) % Goods.all.size * orders_a_day + position) % Goods.all.size]
}
