#!/bin/sh
# Runs the whole minute of bench/minute.stet on real threads, which `stet test` doesn't use. The
# expected answers are those of the arbiter before it was tuned, when it had one thread.
set -e
stet build bench/minute.stet -o tmp/minute
tmp/minute > tmp/minute.txt
diff - tmp/minute.txt <<'END'
hidden: memory 1444336690, streams [21819451155392, 31659600291278] 2939982238, slots [62208000, 3772800, 94924800, 14396746], waits 125029957, done 15871043467984 581036017992835
shown: memory 1930034356, streams [21843527375542, 31659600291278] 2939982238, slots [62208000, 3772800, 94924800, 14396746], waits 125029957, done 15871043467984 581036017992835
title: memory 434620129, streams [17176872204000, 31659600291278] 0, slots [62208000, 3772800, 0, 0], waits 0, done 0 0
colors  video slots  slots left      waits    done at   delay
     2     18662400   192614400   21424844  215006580       -
     4     33177600   178099200   46351614  215013504   +6924
     8     47692800   163584000   80328262  215023043   +9539
    16     62208000   149068800  125029957  215035476  +12433
    32     76723200   134553600  155687980  215049315  +13839
    64     91238400   120038400  177828325   too late       -
   128    105753600   105523200  177443002   too late       -
   256    120268800    91008000  194528464   too late       -

END
