# starnav

Works out where a tumbling toy spacecraft is pointing, from one noisy view of an invented sky.
