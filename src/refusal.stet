// Why a request was refused. The client gets "ERR", the case's name and its message.
pub table Refusal | message: Str {
  denied          | "begin with LOGIN and your token"
  signed_in       | "you're already signed in"
  unknown         | "there's no such command, try HELP"
  usage           | "an argument is missing, extra or malformed, try HELP"
  choose_farm     | "choose a FARM first"
  choose_machine  | "choose a MACHINE first"
  no_farm         | "there's no such farm"
  no_machine      | "this farm has no such machine"
  no_model        | "the catalog has no such model"
  no_upgrade      | "there's no such upgrade"
  wrong_serial    | "that model wasn't made with that serial number"
  no_place        | "this machine has no such place"
  too_large       | "that's too much for one request or order"
  no_part         | "the catalog sells nothing by that number"
  does_not_fit    | "that part can't replace what's there, see FIND"
  not_a_part      | "that place is an assembly, so name a part in it"
  no_order        | "begin an ORDER first"
  order_open      | "TAKE or CANCEL this machine's order first"
  not_ordered     | "that place isn't on the order, see ORDER"
  place_gone      | "a place on the order is no longer in the machine, so DROP it"
  pack_first      | "PACK first, to see what you'd be taking"
  stale           | "the stock or the machine has changed, so PACK again"
  no_job          | "there's no such open job, see JOBS"
  job_open        | "RETURN this machine's open jobs first"
  exists          | "that name is taken"
  full            | "there's no room to record more of those"
  too_long        | "that line is too long"
  busy            | "the server is busy, try again later"
  not_saved       | "nothing was saved, try again later"
  unsure          | "that may or may not have been saved, so look before you repeat it"
}

// A SERIAL would lose the fitting at this unit's path. She's told the place, since no lookup tells
// a fitted part from a listed one of the same number.
pub data FittingInWay { path: Text }

// A DONE would fit the unit at this path, which JOB shows as stale.
pub data StaleUnit { path: Text }
