title: A position servo

error equals target minus measurement
output equals motor times error
measurement equals sensor times output
