# The examples in README.md, which have to run as they're shown.

# readme_block LANGUAGE NUMBER
# Prints one of the fenced blocks in that language, counting from 1.
readme_block() {
  awk -v fence='```'"$1" -v number="$2" '
    $0 == "```" { is_inside = 0 }
    is_inside
    $0 == fence && ++count == number { is_inside = 1 }
    END { exit count < number }' "$project/README.md"
}

# expect_readme_output NUMBER COMMAND...
expect_readme_output() {
  readme_block text "$1" >shown
  shift
  "$@" >printed
  diff -u shown printed
}

check_the_commands_in_the_readme_print_what_it_shows() {
  mkdir dist
  cp "$project/dist/next_coat" dist
  for number in 1 2; do
    readme_block sh $number >command.sh
    expect_readme_output $number sh command.sh
  done
}

check_the_C_program_in_the_readme_prints_what_it_shows() {
  readme_block c 1 >example.c
  build example.c example
  expect_readme_output 3 ./example
}
