{"positions": 16, "bands": 1, "interleave": "bil", "first_sweep": "down", "strips": [{"file": "s0.raw", "lines": 44, "x": 0, "y": 0}, {"file": "s1.raw", "lines": 44, "x": 4, "y": 0}], "search_radius": 2}