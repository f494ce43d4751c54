// Why a request was refused. The client is sent `ERR`, the case's name and its explanation.
pub table Rejection     | explanation: Str {
  login_first           | "begin with LOGIN guide TOKEN or LOGIN operator TOKEN"
  bad_token             | "nobody in that role has that token"
  try_later             | "too many wrong tokens have come from your address"
  not_allowed           | "your role can't do that"
  unknown_command       | "that isn't a command"
  bad_arguments         | "that command takes a different number of words"
  bad_name              | "a name is one printable word of up to 64 bytes"
  no_such_lift_or_slope | "the map has no lift or slope of that name"
  no_such_leg           | "that lift or slope doesn't leave from there"
  bad_minutes           | "a wait is 0 to 1439 minutes"
  bad_time              | "a time is 00:00 to 23:59"
  bad_level             | "a level is green, blue, red or black"
  no_such_place         | "the map has no place of that name"
  no_such_village       | "the map has no village of that name"
  no_such_group         | "that group isn't subscribed"
  no_route              | "that group has no route to set off on"
  too_many_groups       | "there's no room for another group"
  too_many_lines        | "that list would have more than 200,000 lines"
}
