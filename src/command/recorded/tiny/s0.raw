V\`rZVxV^zHXT^|RvfbrpRTPbPtVXFFd`bptdNJpVJtDtVL|nd`rbvRr\NVhhvBztbBh\HZt\VzH~XnJ