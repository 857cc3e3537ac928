# What the scripts in this folder share. It has no #! line, so it isn't run as a test.

# Runs the built program, and saves what it prints in the file `report`. The first argument is the
# exit code that it has to give, and the rest are its own.
run_expecting() {
  expected_code=$1
  shift
  code=0
  "$PROGRAM" "$@" > report || code=$?
  if [ "$code" != "$expected_code" ]; then
    echo "allocbudget $* exited with $code, and not $expected_code"
    exit 1
  fi
}

# Prints a line for each entry point in `report`, with its name, a space and its count per order.
counts() {
  awk -F ': ' '/^[^ ]/ { name = $(NF - 1) } /^  per order: / { print name, $2 }' report
}
