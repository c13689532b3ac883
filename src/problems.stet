// The reasons why an entry can't be resolved.
import ./volumes

pub type Problem =
  | not_text
  | no_verb
  | opposite_verbs
  | no_quantity
  | unreadable_quantity
  | weight
  | several_quantities
  | unbalanced(i128, i128)  // One may be the sum of a series, which needn't fit in Litres.
  | no_tank
  | no_source
  | no_destination
  | unknown_place
  | several_places
  | stray_tank
  | end_in_remark
  | same_place
  | against_verb
  | denied
  | qualified
  | number_before_quantity
  | unclear_tank
  | quantity_in_remark
  | sea_in_doubt
  | unclear_sounding
  | mixed_liquids

pub fn Problem.message(self) -> Text {
  match self {
    :not_text => "it isn't plain UTF-8 text"
    :no_verb => "it has no listed verb"
    :opposite_verbs => "it has both a fill verb and a discharge verb"
    :no_quantity => "it gives no quantity in litres or cubic metres"
    :unreadable_quantity => "a quantity can't be read as an exact number of litres"
    :weight => "it gives a weight, which can't be turned into litres without a density"
    :several_quantities => "it gives several quantities for one operation"
    :unbalanced(first, second) =>
      "its quantities don't balance: {volumes.grouped(first)} L against {volumes.grouped(second)} L"
    :no_tank => "it names no listed tank"
    :no_source => "it doesn't say where the water came from"
    :no_destination => "it doesn't say where the water went"
    :unknown_place => "a 'from' or 'to' isn't followed by a listed tank or the sea"
    :several_places => "it names more than one source or destination"
    :stray_tank => "it names a tank without saying what part that played"
    :end_in_remark => "its source or destination is given only in what may be a remark"
    :same_place => "the source and the destination are the same"
    :against_verb => "its direction contradicts its verb"
    :denied => "it may deny, plan or correct an operation rather than record one"
    :qualified => "a word such as 'started', 'total' or 'each' leaves in doubt how much was moved"
    :number_before_quantity => "the number just before its quantity may be a part of it"
    :unclear_tank => "the words beside a tank's name suggest another tank, or a second one"
    :quantity_in_remark => "its quantity is given only in what may be a remark"
    :sea_in_doubt =>
      "a word such as 'ashore' or 'barge' leaves in doubt that the other end is the sea"
    :unclear_sounding => "it can't be read as one sounding for each tank"
    :mixed_liquids => "it may be about ballast as well as another liquid"
  }
}
