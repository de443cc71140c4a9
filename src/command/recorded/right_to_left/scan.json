{"positions": 20, "bands": 3, "interleave": "bip", "first_sweep": "up", "strips": [{"file": "s0.raw", "lines": 44, "x": 0, "y": 0}, {"file": "s1.raw", "lines": 44, "x": -5, "y": 1}], "search_radius": 2}