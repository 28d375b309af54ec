# Reads the C header, and fails if a field holds a quantity whose unit the header doesn't give.
# The header leaves out aliases such as Percent, and their comments, so the unit has to be in the
# comment on the field or on its struct.

function unit_of(type, name) {
  if (name ~ /percent;$/) return "hundredths of a percent"
  if (type == "crewshare_Decimal2") return "cents"
  if (type == "crewshare_Decimal3") return "grams"
  if (type == "int32_t") return "day number"
  return ""
}

$1 == "//" { $1 = ""; comment = comment $0; next }
/^typedef struct \{$/ { struct_comment = comment }
/^\}/ { struct_comment = "" }

/^  [a-z]/ && (unit = unit_of($1, $2)) != "" {
  fields++
  if (index(struct_comment comment, unit) == 0) {
    print FILENAME ":" FNR ": no comment says \"" unit "\" for " $2
    missing++
  }
}

{ comment = "" }
END { exit missing > 0 || fields == 0 }
