# Classmates Checking Exercises

An HTTP service in which pupils who have passed a topic check their classmates' notebooks.
