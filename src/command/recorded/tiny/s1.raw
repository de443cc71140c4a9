ZtLr`V~DnJZjzTJDRrjtftPPBzV|F|`dJpp\|~JjL|VhPTHZTPDtVrVzFdx@jtxdxVhhPPpr|RbRhBFD