{
  "greeting": "Hello, <b>{name}</b>!",
  "cart": {
    "add": "Add to cart",
    "count": "{n, plural, =0 {Your cart is empty} one {# item} other {# items}}",
    "checkout": "Proceed to checkout"
  },
  "coupons": {
    "before": "You have",
    "after": "coupons left"
  },
  "delivery": "Arrives by {day}"
}
