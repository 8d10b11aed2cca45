stet 55

// The files here are for the program that setup.sh makes, and only compile there. This file keeps
// them out of the package's own checks.
