# Copies each program out of README.md, into the folder `to`. A program begins with the words "Save
# this as NAME.c", and the next three blocks are its code, its commands and what it prints.

match($0, /Save this as [a-z]+\.c/) { name = substr($0, RSTART + 13, RLENGTH - 15) }
/^#/ && !is_in_block { name = "" }

/^```/ {
  is_in_block = !is_in_block
  file = is_in_block && name != "" ? to "/" name "." substr($0, 4) : ""
  next
}

file != "" { print > file }
