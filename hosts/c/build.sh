# How the scripts in test/ and slow/ build C programs. A script sources this from the project's top, and sets
# `dist` to the folder that has its build of the library.

# `compile_alone NAME ARGUMENT...` makes $dist/NAME, without the library.
compile_alone() {
  output=$dist/$1
  shift
  cc -O2 -Wall -Wextra "$@" -pthread -lm -o "$output"
}

# The same, but it's linked with the library as README.md says.
compile() {
  compile_alone "$@" -iquote "$dist" "$dist/libreverb.a" -Wl,-z,now
}

# `run_test NAME ARGUMENT...` compiles the test of that name, and runs it.
run_test() {
  compile "$@" "hosts/c/tests/$1.c"
  "$dist/$1"
}
