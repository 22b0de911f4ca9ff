# Writes the parts of an observatory or an application, to the file that `file` names.

function put(text) { printf "%s", text > file }

# Writes a list's item, with a comma unless it's the first.
function item(i, text) { put((i ? "," : "") text) }

# These return the members of an object.
function span(from, to) { return sprintf("\"mhz\":{\"from\":%.10g,\"to\":%.10g}", from, to) }
function placed(name, east, north) {
  return sprintf("\"name\":\"%s\",\"position\":{\"east_m\":%d,\"north_m\":%d}", name, east, north)
}

# These return a whole object. `mhz` comes from `span`, and a place is a dish or a site.
function place(name, east, north) { return "{" placed(name, east, north) "}" }
function band(name, mhz, limit) { return "{\"name\":\"" name "\"," mhz ",\"limit_dbm\":" limit "}" }
function reading(mhz, dbm) { return "{" mhz ",\"dbm\":" dbm "}" }
function rating(mhz, db) { return "{" mhz ",\"db\":" db "}" }
function row(metres, db) { return "{\"distance_m\":" metres ",\"db\":" db "}" }

# These return an object up to the start of its list, which "]}" ends.
function open_table(mhz) { return "{" mhz ",\"rows\":[" }
function open_enclosure(name) { return "{\"name\":\"" name "\",\"shielding\":[" }
function open_device(name, east, north, enclosure) {
  return "{" placed(name, east, north) (enclosure ? ",\"enclosure\":\"" enclosure "\"" : "") ",\"emissions\":["
}

# Writes readings of one level, in equal steps from 0 to `top` MHz.
function sweep(count, top, dbm,   i) {
  for (i = 0; i < count; i++) item(i, reading(span(top * i / count, top * (i + 1) / count), dbm))
}
