# Sets up projects that import the package. The scripts in test/ and slow/ source this from the
# package's top folder, and their projects are removed when they exit.

package=$PWD
projects=$(mktemp -d)
trap 'rm -rf "$projects"' EXIT

# Makes a project with the given name, goes into it, and adds the package as a user would.
enter_project() {
  mkdir "$projects/$1" &&
    cd "$projects/$1" &&
    cp "$package/package.stet" . &&
    stet add "$package" local/rangemap < /dev/null
}

# Releases the program on standard input in a new project with the given name, and runs it. That
# leaves its output in the file `printed`.
release_and_run() {
  enter_project "$1" && mkdir src && cat > src/main.stet && stet release && out/main > printed
}
