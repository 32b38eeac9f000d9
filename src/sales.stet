// When each batch's units were sold. Those without a row are in stock.
import ./grid { Units }
import ./weeks { Week }

pub data Sale { made_in: Week, sold_in: Week, units: Units } where made_in <= sold_in
