import flags
from shop import banners, payments


def _pay_in_steps(cart):
    return payments.start_wizard(cart)


def checkout(user, cart):
    one_tap = flags.is_enabled("one_tap_checkout", user)
    if banners.record_visit(user) and flags.is_enabled("holiday_banner"):
        banners.show(user)

    if one_tap:
        # The card on file is charged at once.
        return payments.charge(user, cart, layout=flags.variant("cart_layout"))
    return _pay_in_steps(cart)
