// Gathers all that's worked out about one product.
import ./stock { Stock }

pub data History { product: Text, stock: Stock }

pub fn History.new(product: Str, take stock: Stock) -> History { History { product, stock } }
