// The question that comes before the whole airline is replaced.
