# Shared by the scripts beside it. It has no #! line, so that it isn't run as a test itself.

# Prints the grid below the line of the file `key` that begins with $1. That line is followed by a
# blank one, and then by the grid's four: its column headings and three rows.
rows_after() { grep -A 5 "^$1" key | tail -n 4; }

# Prints the code at the top of the file `sheet`.
sheet_code() { head -n 1 sheet | cut -d ' ' -f 3; }
