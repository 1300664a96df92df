../optimized/run.sh