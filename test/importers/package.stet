stet 55

// This file keeps these programs out of the package's own build. They import it as a user does, so
// the scripts in test/ copy them to a new project.
