{
  "geometry": {
    "wavelength_angstrom": 1.033,
    "distance_mm": 150,
    "pixel_size_mm": 0.172,
    "beam_x_pixels": 240.3,
    "beam_y_pixels": 305.8,
    "tilt_degrees": 8,
    "tilt_direction_degrees": 90
  },
  "profile": {"q_min": 1.0, "q_max": 2.0, "bins": 500},
  "search": {"ring_width": 0.02}
}
