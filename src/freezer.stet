// All the food that one household has put away.
import ../share/foods { Food }
import ../share/stock { Stock }

pub data Freezer { stocks: Map<Food, Stock> = Map() }
