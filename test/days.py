"""Builds the parts of a day's file, for the scripts in this folder."""


def place(name, prices, minimum=0, fee=0, **more):
    """A restaurant with a dish at each price, named D0, D1 and so on."""
    menu = [{"dish": f"D{at}", "price": price} for at, price in enumerate(prices)]
    return {"name": name, "minimum": minimum, "delivery_fee": fee, "menu": menu, **more}


def meals(*restaurants):
    """Everything on these restaurants' menus, as a list of choices."""
    return [[other["name"], item["dish"]] for other in restaurants for item in other["menu"]]


def person(name, limit, choices):
    return {"name": name, "limit": limit, "choices": choices}
