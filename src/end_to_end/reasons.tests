// The reasons that the report gives for an unresolved entry. They're written out again here, so
// that one can't change in problems.stet unnoticed.
pub const not_text = "it isn't plain UTF-8 text"
pub const no_verb = "it has no listed verb"
pub const opposite_verbs = "it has both a fill verb and a discharge verb"
pub const no_quantity = "it gives no quantity in litres or cubic metres"
pub const unreadable_quantity = "a quantity can't be read as an exact number of litres"
pub const weight = "it gives a weight, which can't be turned into litres without a density"
pub const several_quantities = "it gives several quantities for one operation"
pub const no_tank = "it names no listed tank"
pub const no_source = "it doesn't say where the water came from"
pub const no_destination = "it doesn't say where the water went"
pub const unknown_place = "a 'from' or 'to' isn't followed by a listed tank or the sea"
pub const several_places = "it names more than one source or destination"
pub const stray_tank = "it names a tank without saying what part that played"
pub const end_in_remark = "its source or destination is given only in what may be a remark"
pub const same_place = "the source and the destination are the same"
pub const against_verb = "its direction contradicts its verb"
pub const denied = "it may deny, plan or correct an operation rather than record one"

pub const qualified =
  "a word such as 'started', 'total' or 'each' leaves in doubt how much was moved"

pub const number_before_quantity = "the number just before its quantity may be a part of it"
pub const unclear_tank = "the words beside a tank's name suggest another tank, or a second one"
pub const quantity_in_remark = "its quantity is given only in what may be a remark"

pub const sea_in_doubt =
  "a word such as 'ashore' or 'barge' leaves in doubt that the other end is the sea"

pub const unclear_sounding = "it can't be read as one sounding for each tank"
pub const mixed_liquids = "it may be about ballast as well as another liquid"
