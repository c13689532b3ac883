// The ship that the tests share.
import ./lists
import ./reader { Reader }
import ./scanner { Scanner }

pub const tank_list = """
  name,capacity_litres,opening_litres,aliases
  FPT,200000,100000,Fore Peak; forepeak
  APT,150000,0,Aft Peak
  No.3 DB,300000,0,
  No.3 DB Port,300000,0,3P
  """

pub const verb_list = """
  ballasted, fill
  filled, fill
  deballasted, discharge
  pumped out, discharge
  pumped
  transferred
  opened, valve
  closed, valve
  gauged, sounding
  """

pub fn ship_scanner() -> Scanner {
  Scanner.new(lists.read_tanks(tank_list), lists.read_verbs(verb_list))
}

pub const ignored_words = """
  bunkered, ignore
  fresh water, ignore
  FW, ignore
  pumped out bilges, ignore
  """

pub fn ship_reader(ignored: Str = ignored_words) -> Reader {
  Reader.new(lists.read_tanks(tank_list), lists.read_verbs("{verb_list}\n{ignored}"))
}

// Every mark and symbol on a keyboard, and some from elsewhere.
pub fn signs() -> List<Char> {
  "!\"#$%&'()*+,-./:;<=>?@[\\]^_`\{|}~±×÷·•…°≈‰→，٫".char_list()
}
