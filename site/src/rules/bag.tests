// The sandbag that the page starts with. It holds 8.75 liters.
pub const usual_bag = Bag { length: 35, width: 25, thickness: 10 }

expect usual_bag.kilograms() == 14
