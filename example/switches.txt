# Finished in this week's release
check flags.is_enabled(SWITCH)
check flags.variant(SWITCH)

one_tap_checkout = True
holiday_banner = False
cart_layout = "grid"
