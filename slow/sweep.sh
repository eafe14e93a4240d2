#!/bin/sh
# A seed has to keep giving the counts that it always has. These tables were printed by the first
# version of the program, which made every flight in full, one wall at a time.
#
# It needs an optimized build: stet build -o tmp/lantern && PROGRAM=tmp/lantern slow/sweep.sh
set -e

"$PROGRAM" --photons 10000000 --material wax | diff /dev/fd/3 - 3<<'END'
wall mm  brightness  evenness  bottom..rim  escaped  (by top)  absorbed  cut off  mean steps
      1       73.2%     53.6%     █▇▆▅▅▅▄▄  9833346   2517898    166654        0         7.7
      2       59.7%     61.5%     █▇▆▆▅▅▅▅  9540954   3569299    459046        0        19.4
      3       49.8%     64.9%     █▇▆▆▆▆▅▅  9193425   4215962    806575        0        33.3
      4       42.1%     66.6%     █▇▆▆▆▆▆▅  8821961   4611364   1178039        0        48.1
      5       36.0%     67.3%     █▇▆▆▆▆▆▅  8441200   4841000   1558800        0        63.3
      6       31.0%     67.5%     █▇▆▆▆▆▆▅  8061906   4961328   1938094        0        78.5
      7       26.9%     67.3%     █▇▆▆▆▆▆▅  7687181   5001343   2312819        0        93.5
      8       23.4%     67.2%     █▇▆▆▆▆▆▅  7321576   4982688   2678424        0       108.2
END

"$PROGRAM" --photons 10000000 --material porcelain | diff /dev/fd/3 - 3<<'END'
wall mm  brightness  evenness  bottom..rim  escaped  (by top)  absorbed  cut off  mean steps
      1       59.1%     62.4%     █▇▆▆▅▅▅▅  9541425   3632688    458575        0        19.3
      2       40.6%     68.4%     █▇▆▆▆▆▆▅  8844762   4787570   1155238        0        47.2
      3       28.8%     70.1%     █▇▇▆▆▆▆▆  8149794   5266446   1850206        0        75.0
      4       20.8%     70.4%     █▇▇▆▆▆▆▆  7526087   5441199   2473913        0       100.0
      5       15.2%     70.4%     █▇▇▆▆▆▆▆  6986553   5466677   3013447        0       121.5
      6       11.1%     70.2%     █▇▇▆▆▆▆▆  6527405   5414015   3472595        0       139.9
      7        8.2%     69.6%     █▇▇▆▆▆▆▆  6133071   5314298   3866929        0       155.6
      8        6.0%     69.8%     █▇▆▆▆▆▆▆  5787095   5183664   4212905        0       169.5
END
