{
  "panels": [
    {"name": "Flat 1.5", "price": 190, "filled_kg": 30, "area_m2": 1.5,
     "efficiency": 0.72, "loss_w_per_m2_k": 6.5, "max_count": 3},
    {"name": "Selective 2.0", "price": 310, "filled_kg": 38, "area_m2": 2.0,
     "efficiency": 0.78, "loss_w_per_m2_k": 4.4, "max_count": 2},
    {"name": "Tubes 2.2", "price": 520, "filled_kg": 62.5, "area_m2": 2.2,
     "efficiency": 0.64, "loss_w_per_m2_k": 1.7}
  ],
  "tanks": [
    {"name": "Tank 120", "price": 420, "empty_kg": 55, "litres": 120,
     "loss_w_per_k": 1.5, "backup_kw": 2},
    {"name": "Tank 160", "price": 510, "empty_kg": 68, "litres": 160,
     "loss_w_per_k": 1.8, "backup_kw": 3},
    {"name": "Tank 200", "price": 620, "empty_kg": 82, "litres": 200,
     "loss_w_per_k": 2.1, "backup_kw": 3},
    {"name": "Tank 300", "price": 890, "empty_kg": 115, "litres": 300,
     "loss_w_per_k": 2.8, "backup_kw": 4}
  ]
}
